# Reviews

## 2027-01-08, after order numbers (a6b543a)

Two bugs, both in who pays when a follow-up begins during another repair.

### What I tried

All of it was on the built server, and only the cases below went wrong.
- About 44,000 random histories of up to nine reports, with crews, releases, damage and follow-ups,
  across both clock changes and a renewal. I checked the costs against my own pricing, and when
  `order_needed` is given. I swapped colleagues, and compared corrections and withdrawals with an
  elevator that had the right reports from the start.
- Odd times, prices, order numbers and cursors, a stranger, another manager, and repeated requests.
- Races for the last callout, of follow-ups with a withdrawal and a cancellation, and of two
  supervisors demoting each other.
- A kill during writes and a restart, and elevators with 2,000 reports, where one more took 20 ms.

The cases use README.md's tariff and plan, and a contract from 2026-01-01 with two callouts. `doors`
contains `operator` and `lock`, and `operator` contains `belt`. Unless a case says otherwise, a report
is for wear of the belt, in 2026, from 09:00 to 10:00, after a failure at 08:00 that day, with counter
1,000 and no parts. Reports that overlap are by different mechanics. Times are +01:00. "The motor" is
one major part at 800. Shares are plan / manufacturer / customer.

### Bug 1. A follow-up for damage turns a colleague on a first repair into a free return

Input:
1. A, on March 2, is for `misuse` of the belt, with `work_left`.
2. On June 2, long after A's window closed, the belt fails from wear. X repairs it from 09:00 to 12:00.
3. Y works with X from 10:00 to 11:00 and lists the motor, with X's diagnosis, failure time and counter.
4. A third mechanic follows A on June 2, from 09:30 to 10:30.

**Right answer:** Y is `same_callout`, 550 / 0 / 400, in X's episode. No repair failed. Rule 4 says that
a colleague's work on the same job is never taken for a failed repair, and its limit for a follow-up
that begins during a repair holds "unless either is damage", in NOTES.md and in README.md.

**What it did:** X is `callout_used`, 350 / 0 / 0, but Y is `fault_not_fixed`, 0 / 950 / 0. So one crew
on one job is half a first repair and half a return, and the manufacturer pays for the motor. Y is
right without step 4, or if the follow-up begins at 10:15.

### Bug 2. A follow-up during two breakdowns' repairs makes only one of them a free return

Input:
1. A, on March 2, is for wear of `operator`, with `work_left`.
2. On June 2, one mechanic repairs `lock` from 09:00 to 11:00.
3. Another repairs `belt` at the same times, with the motor, and reports second.
4. A third follows A on June 2, from 10:00 to 11:00. `operator` is related to both components.

**Right answer:** the belt is `fault_not_fixed`, 0 / 1,050 / 0, like the lock. Rule 4 and README.md's
Limits say that a new breakdown is a free return if a follow-up on a related component begins during
its repair, unless either is damage. Neither is, and every report names its exact component.

**What it did:** the lock is free, but the belt is `callout_used`, 650 / 0 / 400, and takes the last
callout. The belt is free if it's reported first, and the lock then isn't. It's also free without
step 2. It's charged even if step 2 is for `misuse`, when neither breakdown is free.

### For the owner to decide

I saw each of these. They're documented or look deliberate, but could hurt a user.

1. **Is an unannounced second visit for the same damage free?** The belt is repaired for `misuse` on
   March 2, and again on March 3 with the same `failed_at` and the motor. That's `damage`, 0 / 0 / 950.
   README.md says that a repair of damage is never free. NOTES.md says that an unannounced second visit
   for the same call is free, with no exception for damage. With `not_found` as its cause, it's free.
2. **A bill can lack its order number for good.** With the callouts used up, a release with a repair
   and the motor was accepted without one, at 60 / 0 / 890. That's NOTES.md's open question. A late
   report also turned an included visit without one into 0 / 0 / 950.
3. **A bill can rise with no record.** Neither that late report nor a deleted contract, which took a
   customer's share from 400 to 950, shows among the corrections.
4. **A `PUT` of just a new address** removes the elevator's manager and turns `needs_order` off.
5. **A slip in a report changes who pays, with no warning.** After a repair on March 2, a new failure
   on June 2 that was dated March 2 was free. A real return on March 9, with the counter typed as
   100,000, used a callout and cost the customer 400. A report with 2025 in all its times was
   `no_contract`. A release without `release_only` used a callout, though it had no time left to repair.
6. **The manufacturer pays for guessed returns,** as README.md's Limits says. It paid 950 for a
   colleague who forgot `follows`, 950 for a belt's first repair after a release on `doors` and a repair
   of `lock`, and 1,050 for a new breakdown during which an old follow-up began.
7. **A follow-up never lapses.** One in 2026 to a visit of 2021 was included, at 550 / 0 / 400, four
   years after the only contract ended.
8. **A mistyped tariff stays on its reports.** After an hourly rate of 1,000 was replaced by 100, an
   hour's repair still cost 1,050. Each such report has to be withdrawn and made again.
9. **Nobody can read a withdrawn report.** It gets 404 even for a supervisor, and the correction has
   none of its times, parts or mechanic.
10. **A new manager sees the last one's bills and order numbers,** and the last one can no longer see them.
11. **The quota is for an elevator's whole life.** At 2,000 standing reports a repair gets 409, and the
    only way to make room is to withdraw real ones.
