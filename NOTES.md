# Notes

README.md explains the terms. Here, reports also **agree** if they give the same diagnosis (as last
corrected), failure time and trip counter, and a report is **standing** unless it was withdrawn.

## Rules that must always hold

They're in a building manager's words, and README.md's Limits gives the limits of 1 and 4.

1. One fault uses at most one of my callouts, however many visits it takes or mechanics attend.
2. Freeing a trapped passenger is never refused, or charged to me, because my callouts have run out.
3. The plan, the manufacturer and I together pay exactly what a visit cost, and no share is negative.
4. I pay nothing for a return to a fault that wasn't fixed. Nor do I for a failure that fits a free
   return, whatever came between, unless it's damage. But a colleague's work on the same job is never
   taken for a failed repair, and nor is a follow-up for damage by a job that began before it ended.
5. I get the callouts of my contract year: no more, and I'm not told they've run out while one is left.
6. Only a supervisor can correct a diagnosis. Every report and correction is kept, but a withdrawn
   report never takes the room of another.
7. No other building manager sees my elevators, visits or charges.
8. When colleagues' reports agree, who reports first changes no report's shares. Its limit is a rare
   case, left so that stored charges stay as they are, in which a follow-up for damage begins while the
   first job is still under way. Two colleagues repair misuse of the doors from 09:00 to 10:00, and one
   follows it up from 10:00 to 13:00. A worn lock is repaired from 09:00 to 12:00, and a worn belt from
   10:00. The belt uses a second callout if the colleague with the follow-up reported first, and
   otherwise shares the lock's.
9. A new report whose failure is dated a year too early is never accepted.
10. A `next` that I was given still works after its item has left the list, and a list of visits then
    skips none that began later.
11. I'm charged for a follow-up only if the report that it follows announced it, and one announcement
    covers only one job. A follow-up is always in that report's episode, is a free return just when
    that is, and never uses a callout, after any correction or late report.
12. Neither an order number nor `needs_order` ever changes a stored visit's charge, and a report that's
    refused for lack of a number leaves nothing behind.

## Other rules

### Order and fit
- Visits are grouped, and get callouts, in the order that they began, and then as reported. For rule 8,
  reports that agree all have the place of the first standing one, even if that's a release or a later
  shift. Those of damage that began together go by when they ended, and then by their reading at the end.
- A failure that was already there when a visit ended is within its repeat window, whatever the counters
  say. So an unannounced second visit with the same `failed_at` is a free return, unless it's for damage.
- For a later failure, `trip_counter` is taken as the reading at the failure, even if it was read
  afterward. If it's below the visit's last reading, as with a new controller, the days alone decide.
- Symptoms are kept for people to read, and decide nothing.

### Jobs
- A repair that fits two jobs under way makes them one, and a repair of damage is part of a job like any
  other. Repairs that overlap in one episode count as one job even if their components aren't related.
- A follow-up counts for every job on its fault that it begins during, and a release alone for just the
  first. Neither lengthens a job or links two. A release alone doesn't belong to a follow-up for damage,
  so if no other work on its fault is under way, its job begins when it does.
- A whole crew is a return only to a repair whose job was over when the crew's began. Its reports are the
  only ones that join an episode without fitting. New damage never makes a colleague's report free.

### The choice of an episode
- Episodes are never merged. A report that's neither damage nor a follow-up joins that of the first of
  these. It has to fit each but the fourth, and the first four make it a free return:
  1. The latest failed repair, which is one whose episode's first job is over, unless rule 4 rules it out.
  2. The latest release that was a free return.
  3. The latest release, if its episode's first job is over and the report fits no repair.
  4. The visit that its crew came back to.
  5. A colleague's repair that found no damage.
  6. The latest repair of damage.
  7. The latest release.
- Of colleagues in several episodes, it joins one that it agrees with. Otherwise it joins the first that
  it fits, unless it also fits a later one who isn't on the first one's fault. Colleagues who agree and
  began together each count as the first, if it fits them. So a report that fits two faults under repair
  is for the later. If that has no callout, it uses one or is charged, though the other fault has one.
- Colleagues who name unrelated components, such as the belt and the lock, report two faults, and each
  can use a callout. A report that fits both, as on the doors, links them:
  - If it came first, they're one fault. So after a release on the doors and a repair of the lock, the
    belt's first repair is a free return.
  - It can make one job of two repairs of the belt, if work on the lock goes on between them. The second
    is then no free return.
  - If it's a free return that begins during one fault's first repair, a colleague who then joins that
    repair is a free return too.
- New damage never joins a follow-up, even as a release alone. But a release during the repair of the
  same damage joins that repair's episode.
- A breakdown within the repeat window while a follow-up is awaited is a free return. The follow-up
  stays `open`, and doesn't become free.

### Prices and contracts
- A report, even a follow-up, takes its prices and repeat window from the tariff of the day that it
  began, and is refused if none had started. A tariff replaces one with the same first day.
- Time is charged exactly. Each line, and the plan's part of the parts, is rounded to the cent, half up.
  The surcharge is only on the time on a Saturday or Sunday in Germany, and not on public holidays.
- A release costs the travel fee and the time until the passenger is free, and a release alone until the
  visit ends. Under a contract the customer pays none of that, whatever the cause or the day. The rest
  of the visit is a repair like any other.
- A contract year goes by German dates, and one from February 29 runs through February 28. It doesn't
  renew itself, and unused callouts lapse.
- Components and plans can't be changed. To change a contract, delete it and add another.
- Charges are never final. A late report, a correction, a withdrawal or a change of contract can alter
  any of that elevator's. A late report or a change of contract isn't listed among the corrections, and
  a correction keeps the charges that it listed.

### Reports
- A mechanic can't report overlapping times at one elevator. A visit lasts a week at most, and may end at
  most five minutes ahead of the server's clock.
- The 300 days before a visit are of 24 hours, and an older failure gets 400 `bad_times`. They apply to
  neither a follow-up nor a report that's already stored.
- These refusals are checked in this order, and only when a report is made. So withdrawing a follow-up
  that linked two others leaves both.

  | Refusal | When |
  |-|-|
  | 400 `bad_follow_up` | A release alone has `work_left`, a follow-up has `failed_at`, `diagnosis`, `passenger_freed_at` or `release_only`, or `follows` isn't a standing visit to this elevator |
  | 400 `bad_times` | A follow-up starts before the visit that it follows ended |
  | 409 `no_follow_up` | That visit's follow-up isn't `open`, unless it's `done` and the report overlaps a standing one that follows it |

- `order_needed` comes after the other refusals, apart from the quota's, and goes by the reports stored so
  far. Colleagues and follow-ups each give the number themselves, even those of a report that freed a
  passenger, and may give the same one.
- A null `failed_at`, `diagnosis`, `order_number` or `trip_counter_at_finish` counts as left out, and a
  visit shows the last two only if they were given. Older releases alone show no `passenger_freed_at`.
- A follow-up has the failure time and the corrected diagnosis of its chain's first report, so correcting
  the follow-up itself gets 409 `is_follow_up`. Withdrawing a visit whose follow-up is `done` gets 409
  `has_follow_up`, and cancelling one that isn't `open` gets 409 `no_follow_up`. Only a cancellation
  shows `cancels_follow_up` among the corrections.

### Lists, members and sizes
- The waiting list is by elevator code, and then as reported, even for a follow-up that's `open` again
  after a withdrawal. An item has `elevator`, `visit`, `work_left`, `diagnosis` and `since`, the visit's end.
- A list goes on from the place that a withdrawn visit would have now, with its last diagnosis. Visits
  that began together may change places after a withdrawal, so a reader between two pages may miss one of
  those, or see it twice.
- Anyone may sign up, and sees nothing until a supervisor gives them an elevator or a role. A new manager
  sees an elevator's whole history. Supervisors can't change their own role.
- Every elevator shows `needs_order`, and a null for it gets 400.
- An elevator has at most 200 contract years, a report 50 lines of parts, the tree 12 levels, and a price
  1,000,000 euros. An order number has 1 to 200 bytes, and both trip counters have the same limits.
