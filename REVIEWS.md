# Reviews

## 2027-01-08, after order numbers (a6b543a)

Two bugs, both in who pays when a follow-up begins during another repair.

### What I tried

All of it was on the built server, and only the cases below went wrong.
- About 44,000 random histories of up to nine reports, with crews, releases, damage and follow-ups,
  across both clock changes and a renewal. I checked the costs against my own pricing, and when
  `order_needed` is given. I swapped colleagues, and compared corrections and withdrawals with an
  elevator that had the right reports from the start.
- Odd times, prices, order numbers and cursors, a stranger, another manager, and repeated requests.
- Races for the last callout, of follow-ups with a withdrawal and a cancellation, and of two
  supervisors demoting each other.
- A kill during writes and a restart, and elevators with 2,000 reports, where one more took 20 ms.

The cases use README.md's tariff and plan, and a contract from 2026-01-01 with two callouts. `doors`
contains `operator` and `lock`, and `operator` contains `belt`. Unless a case says otherwise, a report
is for wear of the belt, in 2026, from 09:00 to 10:00, after a failure at 08:00 that day, with counter
1,000 and no parts. Reports that overlap are by different mechanics. Times are +01:00. "The motor" is
one major part at 800. Shares are plan / manufacturer / customer.

### Bug 1. A follow-up for damage turns a colleague on a first repair into a free return

Input:
1. A, on March 2, is for `misuse` of the belt, with `work_left`.
2. On June 2, long after A's window closed, the belt fails from wear. X repairs it from 09:00 to 12:00.
3. Y works with X from 10:00 to 11:00 and lists the motor, with X's diagnosis, failure time and counter.
4. A third mechanic follows A on June 2, from 09:30 to 10:30.

**Right answer:** Y is `same_callout`, 550 / 0 / 400, in X's episode. No repair failed. Rule 4 says that
a colleague's work on the same job is never taken for a failed repair, and its limit for a follow-up
that begins during a repair holds "unless either is damage", in NOTES.md and in README.md.

**What it did:** X is `callout_used`, 350 / 0 / 0, but Y is `fault_not_fixed`, 0 / 950 / 0. So one crew
on one job is half a first repair and half a return, and the manufacturer pays for the motor. Y is
right without step 4, or if the follow-up begins at 10:15.

### Bug 2. A follow-up during two breakdowns' repairs makes only one of them a free return

Input:
1. A, on March 2, is for wear of `operator`, with `work_left`.
2. On June 2, one mechanic repairs `lock` from 09:00 to 11:00.
3. Another repairs `belt` at the same times, with the motor, and reports second.
4. A third follows A on June 2, from 10:00 to 11:00. `operator` is related to both components.

**Right answer:** the belt is `fault_not_fixed`, 0 / 1,050 / 0, like the lock. Rule 4 and README.md's
Limits say that a new breakdown is a free return if a follow-up on a related component begins during
its repair, unless either is damage. Neither is, and every report names its exact component.

**What it did:** the lock is free, but the belt is `callout_used`, 650 / 0 / 400, and takes the last
callout. The belt is free if it's reported first, and the lock then isn't. It's also free without
step 2. It's charged even if step 2 is for `misuse`, when neither breakdown is free.

### For the owner to decide

I saw each of these. They're documented or look deliberate, but could hurt a user.

1. **Is an unannounced second visit for the same damage free?** The belt is repaired for `misuse` on
   March 2, and again on March 3 with the same `failed_at` and the motor. That's `damage`, 0 / 0 / 950.
   README.md says that a repair of damage is never free. NOTES.md says that an unannounced second visit
   for the same call is free, with no exception for damage. With `not_found` as its cause, it's free.
2. **A bill can lack its order number for good.** With the callouts used up, a release with a repair
   and the motor was accepted without one, at 60 / 0 / 890. That's NOTES.md's open question. A late
   report also turned an included visit without one into 0 / 0 / 950.
3. **A bill can rise with no record.** Neither that late report nor a deleted contract, which took a
   customer's share from 400 to 950, shows among the corrections.
4. **A `PUT` of just a new address** removes the elevator's manager and turns `needs_order` off.
5. **A slip in a report changes who pays, with no warning.** After a repair on March 2, a new failure
   on June 2 that was dated March 2 was free. A real return on March 9, with the counter typed as
   100,000, used a callout and cost the customer 400. A report with 2025 in all its times was
   `no_contract`. A release without `release_only` used a callout, though it had no time left to repair.
6. **The manufacturer pays for guessed returns,** as README.md's Limits says. It paid 950 for a
   colleague who forgot `follows`, 950 for a belt's first repair after a release on `doors` and a repair
   of `lock`, and 1,050 for a new breakdown during which an old follow-up began.
7. **A follow-up never lapses.** One in 2026 to a visit of 2021 was included, at 550 / 0 / 400, four
   years after the only contract ended.
8. **A mistyped tariff stays on its reports.** After an hourly rate of 1,000 was replaced by 100, an
   hour's repair still cost 1,050. Each such report has to be withdrawn and made again.
9. **Nobody can read a withdrawn report.** It gets 404 even for a supervisor, and the correction has
   none of its times, parts or mechanic.
10. **A new manager sees the last one's bills and order numbers,** and the last one can no longer see them.
11. **The quota is for an elevator's whole life.** At 2,000 standing reports a repair gets 409, and the
    only way to make room is to withdraw real ones.

## 2027-01-08, a second look (4867223)

No new bug. The code hasn't changed since the review above, so its two bugs are still open.

### What I tried

All of it was on the built server, and I kept to what the review above didn't list.
- About 120,000 random histories, checked against my own model of jobs and returns, on components
  that contain no others. I also took a release out of each that had one, to see if the bill fell.
  The only crews that were part free return had a follow-up for damage, as in bug 1. The other
  surprises are 2 and 11 below, and NOTES.md's rules on a release's window and on ties.
- Data from four older builds, left by a kill. All of it opened, and the charges were the same, except
  for the build from before jobs (e61b812). Each older build then refused the data.
- A journal that was cut short, altered, missing, linked, replaced in use, or opened twice. A cut one
  starts with a warning, and without the reports after the cut. An altered one doesn't start.
- Retry keys after `order_needed`, from another mechanic, and across a change of role. Misspelled and
  repeated fields, sign-up names, logging out, and dates from the year 0 to 9999.
- Every list in small pages and with bad cursors, with elevator codes that begin alike.
- One job of 2,000 reports, 60 corrections of 1,001 charges each, and a waiting list over 10,000
  elevators. Each request that I timed took 30 ms or less.

### For the owner to decide

I saw each of these. They're documented or look deliberate, but could hurt a user. The setup and the
default report are as in the review above.

1. **Trips from before a repair count against it.** The belt fails on March 2 at counter 1,000, and the
   elevator runs on until it's repaired on March 20, at 13,000, which the report can't give. It fails
   again on March 23, at 13,500, and gets the motor. The repair held for 500 trips, but that's
   `callout_used`, 550 / 0 / 400. If March 20 is a follow-up, which gives that day's counter, it's free.
2. **Freeing a passenger can cost the customer a free return.** After a repair on March 2 and a release
   alone on March 30, a repair with the motor on April 9 is free. Add a release alone on April 8, for
   `external`, and April 9 joins that one instead: `callout_used`, 550 / 0 / 400.
3. **A correction reaches just one of a crew.** Two mechanics report one job, and the second lists the
   motor. Correct the first to `misuse`, and the second still uses a callout, at 550 / 0 / 400. Correct
   it to `lock`, and the job uses both callouts. Nothing says that a colleague's report is left.
4. **One stay on site can be its own failed repair.** A mechanic who repairs `operator` and `lock`
   can't report both for the same hour. Reported as 09:00 to 10:00 and 10:00 to 11:00, the lock and its
   motor are a free return, 0 / 950 / 0. So is the rest of a repair after a lunch break.
5. **Some of a follow-up's crew can't give `follows`.** One mechanic follows from 09:00 to 11:00, and
   another until 16:00. A third, from 13:00 to 16:00 with the motor, gets 409 `no_follow_up`. Sent
   without `follows`, it's 0 / 1,150 / 0. Limits' cure, to make the report again, doesn't work here.
6. **A crew can announce the same work twice.** Both colleagues give `work_left`, and both follow the
   first report on March 9. The second stays on the waiting list. A visit with the motor on March 16
   can follow it, at 550 / 0 / 400, though it's within March 9's repeat window.
7. **The plan pays for all the time before a release.** Eight hours on `misuse`, with
   `passenger_freed_at` at their end, were 850 / 0 / 0. A mechanic who frees someone during a repair
   can't report that separately unless they split the repair, as in 4.
8. **The same work can be billed twice.** Two colleagues who each list the one motor cost the customer
   800. One mechanic's report for the same hour was also accepted at two elevators.
9. **A report that's made again loses its correction.** One with the motor was corrected to `misuse`,
   0 / 0 / 950, and withdrawn. Sent again with the mechanic's diagnosis, it was 550 / 0 / 400.
10. **Who reports first can decide who pays.** A follow-up for damage and a new wear repair with the
    motor both begin at 09:00 on June 2. The repair is 550 / 0 / 400 if it's reported first, and
    0 / 950 / 0 if it's second. Whoever fixes bug 1 should try this too.
11. **One job can use two callouts if damage links it.** Wear from 09:00 to 10:00, `misuse` from 09:30
    to 12:00, and wear from 11:00 to 12:00 used both. The last has to be outside the first's window, as
    with a failure at 11:00 and counter 12,000, so this takes a slip or a very long job.
12. **A stranger can sign up under a name that looks like a colleague's,** such as `sabine` with a
    Cyrillic last letter. `GET /members` gives a supervisor only the name to go by when giving a role
    or an elevator.
