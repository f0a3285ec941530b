# Notes

## Open questions for the owner

SPEC.md leaves these open. Each has the answer that the service gives today.

1. **Is a free return free even when it fits a part that the plan doesn't cover?** Yes, the
   manufacturer pays for all of it, even if the first visit only found the fault and ordered the part.
2. **Who pays for freeing a passenger?** Under a contract, the plan pays the travel fee and the time
   until they're free, whatever the cause or the day, and no callout is used. A repair on the same
   visit is judged like any other. With no contract, the customer pays.
3. **Is use agreed or measured?** Agreed. Each contract year states the elevator's trips a year, so
   the allowance doesn't move during the year.
4. **Do public holidays count as weekends?** No. They differ by state, and the spec names only weekends.
5. **What if the trip counter went backward, as with a new controller?** Time alone then decides
   whether the fault has come back, which favors the customer.
6. **Are charges ever final?** No. There are no invoices here, so a late report, a correction or a
   change of contract can alter the charges of any visit to that elevator, however old.

## Rules that must always hold

1. One fault uses at most one of my callouts, however many visits it takes.
2. Freeing a trapped passenger is never refused, or charged to me, because my callouts have run out.
3. The plan, the manufacturer and I together pay exactly what a visit cost, and no share is negative.
4. I pay nothing for a return to a fault that wasn't fixed.
5. I get the callouts of my contract year: no more, and I'm not told they've run out while one is left.
6. Only a supervisor can correct a diagnosis, and the mechanic's report and every correction are kept.
7. No other building manager sees my elevators, visits or charges.
