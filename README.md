# Included Elevator Callouts

An HTTP service that decides whether an elevator repair visit is included in the contract,
chargeable, or a free return to a fault that wasn't fixed. Mechanics report visits, building
managers see their charges and remaining callouts, and supervisors correct a diagnosis and see the
charges change. NOTES.md has the finer rules, and any open question.

## Running it

    stet build
    SUPERVISOR_NAME=sabine SUPERVISOR_PASSWORD='a long password' tmp/main

That makes the first supervisor. The server listens on `HOST`:`PORT` (127.0.0.1:8080), and keeps its
data in the folder `DATA` (data). In another shell:

```sh
URL=http://127.0.0.1:8080
field() { sed "s/.*\"$1\":\"\([^\"]*\)\".*/\1/"; }
api() { route=$1; shift; curl -sS "$URL$route" -H "Authorization: Bearer $token" "$@"; echo; }
token=$(curl -sS "$URL/login" --json '{"name":"sabine","password":"a long password"}' | field token)

api /components --json '{"code":"doors","name":"Doors"}'
api /components --json '{"code":"door-motor","name":"Door motor","parent":"doors"}'
api /tariffs --json '{"starts_on":"2026-01-01","repeat_window":{"days":30,"trips":10000},
  "rates":{"travel_fee":50,"hourly_rate":100,"weekend_surcharge_percent":50}}'
api /plans --json '{"code":"basis","name":"Basis","base_callouts":2,"trips_per_extra_callout":100000,
  "coverage":{"minor_parts_percent":100,"major_parts_percent":50,"weekends":false}}'
api /elevators --json '{"code":"e1","address":"Ring 1, Köln"}'
api /elevators/e1/contracts --json '{"plan":"basis","starts_on":"2027-01-01","trips_per_year":250000}'

# Included. The plan pays 550, and the customer 450 for half of the motor and for the Saturday.
visit=$(api /elevators/e1/visits --json '{"failed_at":"2027-01-02T09:00:00+01:00",
  "started_at":"2027-01-02T10:00:00+01:00","finished_at":"2027-01-02T11:00:00+01:00",
  "trip_counter":481200,"symptoms":"Door stays open","work_left":"Gearbox ordered",
  "diagnosis":{"component":"door-motor","cause":"wear"},
  "parts":[{"name":"Motor","class":"major","quantity":1,"unit_price":800}]}' | field id)
api /elevators/e1/callouts

# The elevator waits for its follow-up, which shares the callout. The plan pays 350 for that, and
# the customer 200 for half of the gearbox.
api /follow-ups
api /elevators/e1/visits --json '{"follows":"'"$visit"'",
  "started_at":"2027-01-05T10:00:00+01:00","finished_at":"2027-01-05T11:00:00+01:00",
  "trip_counter":483000,"symptoms":"Fitted the gearbox",
  "parts":[{"name":"Gearbox","class":"major","quantity":1,"unit_price":400}]}'

# Now both are chargeable. The customer pays all 1,000 and 550, and gets the callout back.
api "/elevators/e1/visits/$visit/corrections" --json '{"explanation":"The door was forced",
  "diagnosis":{"component":"door-motor","cause":"misuse"}}'
```

## How a visit is decided

A contract year has the plan's `base_callouts`, and one more for each full `trips_per_extra_callout`
in the elevator's agreed `trips_per_year`.

A visit joins an earlier visit's **fault episode** if their components are related, and the failure
came within both the days and the trips of that visit's repeat window. A failure that was already
there when the visit ended is within it, whatever the trip counters say. Components are related if one
is or contains the other, or if they have the same parent. A cause is `wear`, `manufacturing_defect`,
`not_found`, `misuse` or `external`. The last two are damage, and new damage never joins an episode
that has had a repair. A report that's neither damage nor a follow-up is a free return if it fits an
earlier free return, even a release alone, whatever else it fits.

The window's trips count from the visit's `trip_counter`, or from its `trip_counter_at_finish` if it has
one. That's the reading when the visit ended, and any report may give it. **Give it whenever the two
differ,** as when the elevator ran on between the failure and the repair, or a new controller reads
lower. It has `trip_counter`'s limits and decides nothing else, apart from the order of colleagues'
reports of damage with the very same times. The visit shows it only if it was given, and a null counts
as left out.

Repairs for the same fault whose times overlap, directly or through another of them, are one **job**.
Times that only touch don't overlap: after a repair from 09:00 to 10:00, one from 10:00 is a return.
A release alone that begins during a job belongs to it, but isn't a repair, and doesn't lengthen it.
If a crew comes back to a fault that wasn't fixed, all its reports are free returns, except those of
new damage. Each report keeps its own cost, travel fee included, and is decided on its own cause and
day of failure, by the first row that fits:

| When | Decision | Reason | Who pays |
|-|-|-|-|
| The episode has had a repair in an earlier job | `free_return` | `fault_not_fixed` | The manufacturer |
| No contract covers the day of the failure | `chargeable` | `no_contract` | The customer |
| The visit only freed a passenger | `included` | `passenger_release` | The plan |
| The cause is damage | `chargeable` | `damage` | The customer, but the plan pays for a release |
| The episode has already used a callout | `included` | `same_callout` | As for `callout_used`, but it uses none |
| The year's callouts are used up | `chargeable` | `no_callouts_left` | The customer, but the plan pays for a release |
| Otherwise, using one callout | `included` | `callout_used` | The plan, but the customer pays for the parts and the weekend surcharge that it doesn't cover |

After a manufacturing defect, the manufacturer always pays for the parts.

## Follow-ups

A repair's report announces a follow-up with `work_left`, which can't be added later. The visit then
shows `follow_up`. That's `cancelled` if a supervisor cancelled it, `done` while a report that isn't
withdrawn follows it, and otherwise `open`.

A **follow-up** is a report with `follows`, that visit's id. It leaves out `failed_at` and
`diagnosis`, and has that visit's, as last corrected. Its `trip_counter` is the reading at the
follow-up, and it may have `work_left` itself.

It's in that visit's episode, whatever the days and trips between them, and for damage too. It's a
free return just when that visit is one. Otherwise the rest of the table decides it, under the
contract of the day of the failure, so it never uses a callout. It's priced by its own day's tariff
and opens a new repeat window, but doesn't lengthen a job. A breakdown within the repeat window during
the wait is a free return, which leaves the follow-up open and doesn't make it free.

A follow-up for damage makes another report a free return only if it had ended when that report's job
began. Other visits can still make that report free.

| A report gets the first that fits | When |
|-|-|
| 400 `bad_follow_up` | A release alone has `work_left`, a follow-up has `failed_at`, `diagnosis` or a release, or `follows` is withdrawn or isn't this elevator's visit |
| 400 `bad_times` | A follow-up starts before the visit that it follows ended |
| 409 `no_follow_up` | That visit has no `open` follow-up. But a colleague may follow a `done` one, if their times overlap those of at least one report, not withdrawn, that follows it |

That's checked only when a report is made, so withdrawing the one that linked two others leaves both as
follow-ups.

## Order numbers

Some managers pay for a repair beyond their callouts only if the bill quotes their order number. A
supervisor gives their elevators `"needs_order":true`, and every elevator shows that field.

Any report may have `order_number`, a text of 1 to 200 bytes, which the visit then shows. It can't be
added or changed later, and several reports may give the same one.

At an elevator with `needs_order`, a new report whose own reason would be `no_callouts_left` gets 409
`order_needed` if it has no number. Nothing is stored, and the mechanic can send it again with one.
Colleagues and follow-ups each give it themselves. Other refusals come first, apart from the quota's.
But a report with `passenger_freed_at` needs no number, even if its repair is charged, since freeing a
passenger is never refused for lack of callouts.

This is checked only when the report is made. A visit without a number can become `no_callouts_left`
through a late report, a correction, a withdrawal or a change of contract, and is charged as usual.

## Limits

Each of a follow-up's crew must give `follows`. One who forgets can be taken for a free return, until
that report is withdrawn and made again.

A new breakdown can't be told from that. So it's a free return, even outside every repeat window, if a
follow-up on a related component begins during its repair, unless either is damage. One follow-up does
that for every such breakdown, but doesn't make their repairs one job.

A report on a broad component, such as the doors, can link two faults and so make or hide a free
return. A supervisor puts that right by correcting it to the exact component.

A new report gets 400 `bad_times` if its `failed_at` is more than 300 days of 24 hours before its
`started_at`. That catches a `failed_at` that's a year too early. A smaller slip, such as a wrong
month, isn't noticed, and can change who pays. Nor is the same wrong year in all of a report's times.
The 300 days don't apply to a follow-up.

A report that freed a passenger is accepted without an order number, and one can't be added later. So
the bill for its repair may quote none.

A report gets 409 once its elevator has 2,000 that aren't withdrawn. One with `passenger_freed_at`
gets it only at 2,100. Withdrawn reports are kept, and take no room.

## Routes

Bodies are JSON, and amounts are net euros. Lists take `?limit=` and `?from=`, which is the last
page's `next`. If that item has left the list since, the list goes on with those after it. A write
may have an `Idempotency-Key` header. Each role may do what those above it may.

| Who | Route | Notes |
|-|-|-|
| Anyone | `POST /join`, `POST /login` | `name` and `password`. The reply has the member's `id` and `token` |
| | `GET /healthz` | |
| Manager | `POST /logout` | |
| | `GET /elevators`, `GET /elevators/:code` | A manager sees only their own, here and below |
| | `GET /elevators/:code/callouts` | What remains today, and each contract year |
| | `GET /elevators/:code/visits`, `…/visits/:id` | Each report as last corrected, with its cost, episode, decision and shares |
| | `GET /elevators/:code/corrections` | |
| | `GET /follow-ups` | The visits whose follow-up is `open`, by elevator code and then as reported. Each has `elevator`, `visit`, `work_left`, `diagnosis` and `since`, when it ended |
| Mechanic | `POST /elevators/:code/visits` | Except in a follow-up, `trip_counter` is the reading at the failure, and not at the visit. After a release add `passenger_freed_at`, and `"release_only":true` if no repair was tried |
| | `GET /components`, `/tariffs`, `/plans` | |
| Supervisor | `POST /elevators/:code/visits/:id/corrections` | The reply has each changed charge, before and after. It corrects the visit's whole chain of follow-ups, and a follow-up itself gets 409 `is_follow_up` |
| | `POST /elevators/:code/visits/:id/withdrawal` | `explanation`. For a report with wrong times or parts. A visit whose follow-up is `done` gets 409 `has_follow_up` |
| | `POST /elevators/:code/visits/:id/follow-up/cancellation` | `explanation`. Cancels an `open` follow-up for good, and any other gets 409 `no_follow_up`. It's kept as a correction with `"cancels_follow_up":true` |
| | `POST /components`, `/tariffs`, `/plans` | |
| | `POST /elevators`, `PUT /elevators/:code` | `address`, and `manager`, a member's id. Without one, it has no manager. `needs_order` is false if it's left out, in a `PUT` too |
| | `POST /elevators/:code/contracts`, `DELETE …/contracts/:starts_on` | |
| | `GET /members`, `PUT /members/:id/role` | `role` is `manager`, `mechanic` or `supervisor` |

## What's proved, and what's tested

The proofs cover the calculation and the checks below, and trust sign-in and the store. That a route
stores just the reports that pass, as they were sent, and replies with what was calculated, is only
tested.

**Proved of callouts,** for any visits and contracts:
- A contract year runs up to the day before its anniversary, and has the allowance given above.
- A year never gives more callouts than that, and a visit is `no_callouts_left` only if all of its
  year's are used. That the earliest visits get them is only tested, as is the `remaining` that's shown.
- One fault episode uses at most one callout. A report is `same_callout` only if its episode has used
  one, and from then on none of its reports is `no_callouts_left`.
- Two reports for the same fault never both use a callout, with one exception. The later may use one
  if it also fits a second fault, which failed outside that contract year and got no callout.

**Proved of episodes and free returns:**
- Two reports count as the same fault just when the tree, the days and the trips say so, as above.
- A visit joins an episode only if it's for the same fault as an earlier visit there. The exception is
  a free return, for which another report on its job may show the fault, if neither is for damage. So
  may a follow-up for that job's fault that begins during it.
- For a free return, that earlier visit is never just a follow-up for damage that hadn't ended when the
  return's job began. A job begins no later than any of its reports, and just when is only tested.
- An episode's first visit is never a free return, and nor is a repair of damage.
- A follow-up is in the episode of the visit that it follows, and is a free return just when that is.
  It never uses a callout, and is `same_callout` if that visit used or shared one. That it's a repair
  with that visit's fault, cause and day of failure is checked on every call.

The next five are proved of reports that aren't follow-ups:
- Repairs for the same fault whose times overlap, directly or through another of them, are one job.
- A visit is a free return just when its episode has had a repair, and the episode's first job was over
  when the visit began.
- A visit for the same fault as an earlier repair or follow-up is a free return if that episode's first
  job was over, unless the visit is for damage. The job is always over if no repair, other than a
  follow-up, was under way at the elevator. A follow-up for damage counts only if it had ended when the
  visit's job began.
- A visit for the same fault as an earlier free return of any kind is free too, unless it's for damage.
- A report is either a free return or in an earlier repair's episode if the two give the same diagnosis,
  failure time and trip counter, and that isn't damage. The same goes for the first repair that it
  fits, if neither is damage and it fits no repair or follow-up of another fault.

**Proved of the money:**
- Each line of a visit's cost is its exact price, rounded to the nearest cent, and none of a release's
  travel or time is priced as the repair's. Which of the time was on a weekend is only tested.
- Each visit gets the first reason in the table that fits. Each line is paid as that row and the plan
  of the visit's contract year say, to the cent, so the three shares add up to the cost.
- A customer never pays more for a visit than if it were chargeable with no contract.
- Under a contract, freeing a passenger adds nothing to the customer's share, and a visit that does
  only that is never chargeable and uses no callout.

**Proved of the checks on a new report:**
- A failure from more than 300 days before the visit is refused. So a failure that's dated a year too
  early is refused, if the visit's own times are right. A repair without a release passes this check
  if its times are within the limits.
- A follow-up to a visit that isn't withdrawn passes its check just if that visit announced it and had
  ended, it wasn't cancelled, and it's that visit's only follow-up or overlaps another of them, leaving
  out withdrawn ones. Finding a cancellation is only tested.
- A repair without a release gets `order_needed` just if its elevator has `needs_order`, it has no
  number and its reason is `no_callouts_left`. A report with `passenger_freed_at` never gets it. That
  this check is given the right reason, and that a refusal leaves nothing behind, are only tested.

**Proved of the stored data:**
- The charges are worked out from the elevator's own contracts and reports. Each report counts once, as
  last corrected, unless it's withdrawn. They're taken in the order that the visits began. The order of
  visits that began together is only tested.
- A follow-up is calculated with the visit that it's stored as following, and with the last correction
  of the report that's stored as its chain's first. That the right two are stored is only tested.
- Neither a report's order number nor an elevator's `needs_order` goes into the calculation.
- A correction's list of changes has just the visits whose charges differ, each with both charges. That
  it compares the charges from just before and just after the correction is only tested.
- A list that goes on from a withdrawn visit skips no visit that began later, and repeats none that
  began sooner. Finding that visit from a `next`, and its place among those that began with it, are
  only tested.
- No route alters or removes a report or a correction, or amends a report without adding a correction
  for that elevator.
- A manager can open only the stored rows of their own elevators.

**Checked at run time:** no share is negative, only staff report, only a supervisor amends a report or
changes the terms, a withdrawal is final, a new report is within its quota, and an elevator's contract
years don't overlap.

**Only tested:**
- That who of a crew reports first changes no shares. src/history.tests swaps colleagues among other
  visits, in about 190,000 histories of four reports and in drawn ones of up to eight. NOTES.md's open
  question has a rare case where it does.
- That a colleague on a first repair isn't taken for a free return, and that a follow-up frees every
  related breakdown whose repair it begins during. src/episodes.tests tries that breakdown among all
  pairs of 60 other visits.
- Which episode a free return joins, if it fits several.
- That new damage stays out of an episode that has had a repair, and that a release alone for damage
  isn't a free return.
- That overlapping repairs of unrelated faults are separate jobs, and which job a release or a
  follow-up belongs to.
- The waiting list, cancelling a follow-up, and which corrections and withdrawals are refused in a
  chain. src/chains.tests checks drawn requests against a plain list of the reports.
- That only a new report is refused for lack of an order number, and which refusal comes first.
  src/orders.tests sends drawn requests to an elevator with order numbers and to a twin without them.
- That all of a returning crew is free, and that work on another fault doesn't lengthen a job. A report
  that fits both faults can change that, as Limits says.
- German dates and weekends, that a report is priced by its day's tariff, and that a release is
  accepted with no callouts left.
- That a report isn't refused while its quota has room, and that a withdrawal makes room.
- That no reply tells a manager of another's elevator.
- Crashes, retries and simultaneous requests.

test/walkthrough.sh runs the example above, and test/quota.stet fills elevators with reports.
slow/largest.stet does that with the largest ones, and with the longest chain of follow-ups.
