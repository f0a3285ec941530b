# Notes

## Rules that must always hold

1. One fault uses at most one of my callouts, however many visits it takes or mechanics attend.
2. Freeing a trapped passenger is never refused, or charged to me, because my callouts have run out.
3. The plan, the manufacturer and I together pay exactly what a visit cost, and no share is negative.
4. I pay nothing for a return to a fault that wasn't fixed, and a colleague's work on the same job is
   never taken for a failed repair. Its limit: a report on a broad component, such as the doors, can
   link two faults and so make or hide a free return. A supervisor puts that right by correcting it
   to the exact component. And each of a follow-up's crew must give `follows`. One who forgets can be
   taken for a free return, until that report is withdrawn and made again. A new breakdown is a free
   return too if a follow-up on a related component begins during its repair, unless either is damage.
5. I get the callouts of my contract year: no more, and I'm not told they've run out while one is left.
6. Only a supervisor can correct a diagnosis, and the mechanic's report and every correction are kept.
7. No other building manager sees my elevators, visits or charges.
8. When colleagues give the same diagnosis, failure time and trip counter, who reports first changes
   no report's shares. Its limit is a rare case, which stays so that stored charges do: one of two
   colleagues on damage follows it up while related repairs keep their job going. Say both repair
   misuse of the doors from 09:00 to 10:00, and one follows it up until 13:00. A worn lock is repaired
   from 09:00 to 12:00, and a worn belt from 10:00. The belt uses a second callout if the colleague
   with the follow-up reported first, and otherwise shares the lock's.
9. A new report whose failure is dated a year too early is never accepted.
10. A withdrawn report is kept, but never takes the room of another.
11. A `next` that I was given still works after its visit is withdrawn, and skips no visit that began
    later. One for the waiting list still works after its item has left the list.
12. I'm charged for a follow-up only if the report that it follows announced it, and one announcement
    covers only one job: a new follow-up is accepted only if the visit's follow-up is `open`, or it
    overlaps a standing report that follows that visit.
13. A follow-up is always in the episode of the visit that it follows, and is a free return just when
    that is, after any correction or late report. It never uses a callout itself.
14. Neither an order number nor `needs_order` ever changes a stored visit's charge.
15. A report that's refused for lack of an order number leaves nothing behind.
16. A follow-up for damage is never taken for a failed repair by a job that began before it ended.
17. A failure within the repeat window of a free return for the same fault is free too, whatever came
    between, unless it's damage.

## Other rules

- Visits are grouped, and get callouts, in the order that they began. If two began together, the one
  reported first comes first. Reports with the same diagnosis (as corrected), failure time and trip
  counter all have the place of the first of them that isn't withdrawn. Of those, reports of damage
  that began together go in the order that they ended, and then of their readings at the end, which
  rule 8 needs.
- So if two faults' repairs begin at the same moment, the last callout goes to the one whose crew
  reported first, even if that report was of a release or a later shift. Rule 8 needs that.
- A visit that fits several episodes joins that of the latest failed repair it fits, or else of the
  latest release that was a free return, or else the one that its crew came back to, or else a
  colleague's who found no damage, or else that of the latest repair of damage, or else of the latest
  release. Episodes are never merged, and each visit opens a new repeat window.
- Of colleagues in several episodes, a visit joins one who gave the same diagnosis, failure time and
  trip counter. Otherwise it joins the first that it fits, unless it also fits a later one who isn't
  on the first one's fault. Where several of a crew that it fits began together, each counts as the first.
- Colleagues who name unrelated components, such as the belt and the lock, report two faults, and each
  can use a callout. But they're one if a report that's related to both, as on the doors, came first.
- A report that fits two faults that are both being repaired is for the later one. If that has no
  callout, the report uses one for it or is charged, even though the other fault has one.
- A report that fits two faults links them, which is the limit of rule 4:
  - The belt is repaired until 10:00 and again from 12:00, while work on the lock goes on. If a
    release or a repair on the doors links them, that's one job, and the customer pays their part of
    the second belt. Without it, that's a free return.
  - After a release on the doors and a repair of the lock, the belt's first repair is a free return.
  - If a free return begins during the first repair of a related fault, a colleague who then joins
    that repair is a free return too.
- A repair that's for the same fault as two jobs under way makes them one job. A report of damage is
  part of a job like any other, and a release during the repair of the same damage joins its episode.
- Repairs that overlap in one episode count as one job even if their components aren't related, as
  when both follow the same release.
- A whole crew is a return only to a repair whose job was over when the crew's began. New damage that
  it reports is charged as damage, and never makes a colleague's report a free return.
- A failure outside a visit's repeat window doesn't join it, even if it's damage. Only a returning
  crew's reports join without fitting.
- A free return is wholly the manufacturer's, even a part that the plan doesn't cover.
- A follow-up counts for every job on its fault that it begins during, and a release alone for just the
  first. Neither lengthens a job or links two. New damage never joins a follow-up, even as a release alone.
- A release alone doesn't belong to a follow-up for damage that it begins during. If no other work on
  its fault is under way, its job begins when it does.
- A follow-up can't have `release_only` either. A null `failed_at` or `diagnosis` counts as left out.
- A follow-up takes room in the quota like any repair. Once all that follow a visit are withdrawn, it's
  `open` again, in its old place on the waiting list.
- Only a cancellation shows `cancels_follow_up`. A visit whose follow-up is `open` or `cancelled` can
  be withdrawn.
- Only the report that freed a passenger is let off its order number, and not its colleagues or its
  follow-ups. Whether one is needed goes by the reports stored so far, which leaves out refused ones.
- A null `order_number` counts as left out, and a visit without one doesn't show the field. A null
  `needs_order` gets 400.
- Under a contract, the plan pays a release's travel fee and the time until the passenger is free,
  whatever the cause or the day, and no callout is used. A repair on the same visit is judged like any
  other. With no contract, the customer pays.
- A release alone is priced until the visit ends, however soon the passenger was free. Older reports
  of one show no `passenger_freed_at`.
- Use is agreed, and not measured, so the allowance doesn't move during a contract year.
- Public holidays don't count as weekends.
- `trip_counter` is taken as the reading at the failure. If a mechanic gives a later one that's past
  the window's trips, a failure that came after the repair ended is a new fault.
- If the trip counter went backward since a visit's last reading, as with a new controller, time alone
  decides whether the fault has come back.
- Charges are never final. A late report, a correction or a change of contract can alter the charges
  of any visit to that elevator, however old. A recorded correction keeps the charges that it listed.
- Symptoms are kept for people to read. Only the diagnosis, the times and the trips decide anything.
- A second visit for the same call that wasn't announced gives the same `failed_at`, so it's a free
  return even if the elevator ran meanwhile. It has to begin within 300 days of the failure. But an
  unannounced second repair of the same damage is charged.
- Any visit but a bare release counts as a repair, even one that found no fault.
- A mechanic can't report overlapping times at one elevator. A visit lasts a week at most, and may
  finish at most five minutes ahead of the server's clock.
- The limit of 300 days on a failure's age is for new reports. A stored one with an older failure
  keeps its charges.
- A report takes its prices and its repeat window from the tariff of the day that it began, and keeps
  them. It's refused if no tariff had started. A tariff replaces one with the same first day.
- Time is charged exactly, and each line is rounded to the cent, half up. The surcharge applies only
  to the time on a Saturday or Sunday in Germany. The plan's part of the parts is rounded half up too.
- A contract runs for one year of German dates, and doesn't renew itself. Unused callouts lapse. A
  year from February 29 runs through February 28.
- Components and plans can't be changed once added. To change a contract, delete it and add another.
  That isn't listed among the corrections.
- A withdrawal is final. The report stays in the store, but is no longer shown or charged.
- A list goes on from the place that a withdrawn visit would have now, with its last diagnosis. Visits
  that began at the same moment may change places after a withdrawal, so a reader who is between two
  pages may miss one of those, or see it twice.
- Anyone may sign up, and sees nothing until a supervisor gives them an elevator or a role. A new
  manager sees an elevator's whole history. Supervisors can't change their own role.
- Quotas, besides README.md's on reports: 200 contract years for an elevator, 50 lines of parts for a
  report, 12 levels in the tree, and 1,000,000 euros for a price.
