# Included Elevator Callouts

An elevator maker sells maintenance plans that include a number of repairs, called callouts, each
year. This HTTP service decides whether a repair visit is included in the plan, chargeable, or a free
return to a fault that wasn't fixed. It then divides the visit's cost between the plan, the
manufacturer and the customer.

Mechanics report their visits. Building managers see their charges and remaining callouts.
Supervisors set the terms, and can correct a diagnosis and see the charges change.

## Running it

    stet build
    SUPERVISOR_NAME=sabine SUPERVISOR_PASSWORD='a long password' tmp/main

That starts the server and makes the first supervisor. The server listens on `HOST`:`PORT`
(127.0.0.1:8080), and keeps its data in the folder `DATA` (data).

Run this in another shell. It sets up an elevator, reports a repair that takes two visits, and then
corrects the diagnosis. Amounts are net euros.

```sh
URL=http://127.0.0.1:8080
field() { sed "s/.*\"$1\":\"\([^\"]*\)\".*/\1/"; }
api() { route=$1; shift; curl -sS "$URL$route" -H "Authorization: Bearer $token" "$@"; echo; }
token=$(curl -sS "$URL/login" --json '{"name":"sabine","password":"a long password"}' | field token)

api /components --json '{"code":"doors","name":"Doors"}'
api /components --json '{"code":"door-motor","name":"Door motor","parent":"doors"}'
api /tariffs --json '{"starts_on":"2026-01-01","repeat_window":{"days":30,"trips":10000},
  "rates":{"travel_fee":50,"hourly_rate":100,"weekend_surcharge_percent":50}}'
api /plans --json '{"code":"basis","name":"Basis","base_callouts":2,"trips_per_extra_callout":100000,
  "coverage":{"minor_parts_percent":100,"major_parts_percent":50,"weekends":false}}'
api /elevators --json '{"code":"e1","address":"Ring 1, Köln"}'
api /elevators/e1/contracts --json '{"plan":"basis","starts_on":"2027-01-01","trips_per_year":250000}'

# Included. The plan pays 550, and the customer 450 for half of the motor and for the Saturday.
visit=$(api /elevators/e1/visits --json '{"failed_at":"2027-01-02T09:00:00+01:00",
  "started_at":"2027-01-02T10:00:00+01:00","finished_at":"2027-01-02T11:00:00+01:00",
  "trip_counter":481200,"symptoms":"Door stays open","work_left":"Gearbox ordered",
  "diagnosis":{"component":"door-motor","cause":"wear"},
  "parts":[{"name":"Motor","class":"major","quantity":1,"unit_price":800}]}' | field id)
api /elevators/e1/callouts

# The elevator waits for its follow-up, which shares the callout. The plan pays 350 for that, and
# the customer 200 for half of the gearbox.
api /follow-ups
api /elevators/e1/visits --json '{"follows":"'"$visit"'",
  "started_at":"2027-01-05T10:00:00+01:00","finished_at":"2027-01-05T11:00:00+01:00",
  "trip_counter":483000,"symptoms":"Fitted the gearbox",
  "parts":[{"name":"Gearbox","class":"major","quantity":1,"unit_price":400}]}'

# Now both are chargeable. The customer pays all 1,000 and 550, and gets the callout back.
api "/elevators/e1/visits/$visit/corrections" --json '{"explanation":"The door was forced",
  "diagnosis":{"component":"door-motor","cause":"misuse"}}'
```

## How a visit is decided

A contract runs for a year. It has its plan's `base_callouts`, and one more for each full
`trips_per_extra_callout` in the elevator's agreed `trips_per_year`.

Each mechanic reports their own visit, which costs a travel fee, its time and its parts. The report
gives the time of the failure, the trip counter at that time, and a diagnosis, which is a component and
a cause. The service uses these terms:

- **Damage** is the cause `misuse` or `external`. The other causes are `wear`, `manufacturing_defect`
  and `not_found`.
- A **release** is the freeing of a trapped passenger, and its report gives `passenger_freed_at`. With
  `"release_only":true` it's a **release alone**. Every other visit is a **repair**.
- Components form a tree. Two are **related** if one is or contains the other, or if they have the same
  parent.
- Each visit opens a **repeat window**, which closes after the tariff's days or trips, whichever pass
  first. The trips count from `trip_counter`, or from `trip_counter_at_finish` if the report gives that
  reading at the visit's end. Give it whenever the two differ, as when the elevator ran on before the
  repair, or has a new controller.
- A report **fits** an earlier visit, and so looks like the same fault, if their components are related
  and its failure came before that visit's repeat window closed.
- A fault **episode** is the visits for one fault. A report joins the episode of a visit that it fits,
  but new damage never joins one that has had a repair.
- A **job** is repairs for the same fault whose times overlap, directly or through another of them. Its
  mechanics are a **crew**. After a repair from 09:00 to 10:00, one from 10:00 is a new job.

Each report is decided on its own cause and day of failure, by the first row that applies.

| When | Decision | Reason | Who pays |
|-|-|-|-|
| The episode has had a repair in an earlier job | `free_return` | `fault_not_fixed` | The manufacturer |
| No contract covers the day of the failure | `chargeable` | `no_contract` | The customer, even for a release |
| The visit is a release alone | `included` | `passenger_release` | The plan |
| The cause is damage | `chargeable` | `damage` | The customer, but the plan pays for a release |
| The episode has already used a callout | `included` | `same_callout` | As for `callout_used`, but it uses none |
| The year's callouts are used up | `chargeable` | `no_callouts_left` | The customer, but the plan pays for a release |
| Otherwise, using one callout | `included` | `callout_used` | The plan, but the customer pays for the parts and the weekend surcharge that it doesn't cover |

After a manufacturing defect, the manufacturer always pays for the parts. If a crew comes back to a
fault that wasn't fixed, all its reports are free returns, except those of new damage. NOTES.md has the
finer rules, such as those for ties and for a report that fits several episodes.

### Follow-ups

A mechanic who has to come back, as with a part, says so in the repair's `work_left`. The later visit is
a **follow-up**. Its report has `follows`, the first visit's id, in place of `failed_at` and
`diagnosis`. Its `trip_counter` is that day's reading, and it may have `work_left` itself.

A follow-up is in the first visit's episode whatever the cause and the wait, and is a free return just
when that visit is. Otherwise the table decides it, under the contract of the day of the failure, and it
never uses a callout.

The first visit shows `follow_up`. That's `cancelled` if a supervisor cancelled it, `done` while a
report that isn't withdrawn follows it, and otherwise `open`.

### Order numbers

Some managers pay for a repair beyond their callouts only if the bill quotes their order number. A
supervisor gives their elevators `"needs_order":true`. There, a new report that would be
`no_callouts_left` gets 409 `order_needed`, and the mechanic sends it again with an `order_number`.
A report that freed a passenger needs none.

## Limits

**Mechanics should know** that the service believes what they report.
- Only one of a crew should list a part or give `work_left`, or it counts twice. A follow-up never
  lapses, so a supervisor cancels a spare one.
- Each of a follow-up's crew must give `follows`. One who forgets can be taken for a free return, until
  that report is withdrawn and made again.
- A mechanic's second report for one stay, as after lunch, can be a free return unless it's a follow-up.
- A release without `release_only` counts as a repair.
- A `failed_at` more than 300 days before `started_at` is refused, which catches a year that's too early.
  A wrong month isn't noticed, and can change who pays. Nor is the same wrong year in all the times.
- `work_left` and `order_number` can't be added later. So a bill may quote no number, if its report
  freed a passenger or became chargeable afterward.

**Supervisors should know** what they may have to put right.
- Each of a crew's reports must be corrected, or one job can use two callouts.
- A withdrawn report can't be read. If it's made again, it loses its correction.
- A report on a broad component, such as the doors, can link two faults and so make or hide a free
  return. Correcting it to the exact component puts that right.
- A new breakdown is a free return, even outside every repeat window, if a follow-up on a related
  component begins during its repair, unless either is damage. It can't be told from the report of a
  mechanic who forgot `follows`.
- A mistyped tariff stays on the reports that it priced, until each is withdrawn and made again.
- Members' names can look alike, so go by the id when you give someone a role or an elevator.
- An elevator has room for 2,000 reports that aren't withdrawn, and the next gets 409. One that freed a
  passenger gets that only at 2,100.

## Routes

Bodies are JSON. Lists take `?limit=` and `?from=`, which is the last page's `next`. A write may have an
`Idempotency-Key` header. Each role may do what those above it may.

| Who | Route | Notes |
|-|-|-|
| Anyone | `POST /join`, `POST /login` | They take `name` and `password`, and return the member's `id` and `token`. |
| | `GET /healthz` | |
| Manager | `POST /logout` | |
| | `GET /elevators`, `GET /elevators/:code` | A manager sees only their own, here and below. |
| | `GET /elevators/:code/callouts` | It shows what remains today, and each contract year. |
| | `GET /elevators/:code/visits`, `…/visits/:id` | They show each report as last corrected, with its cost and charge. |
| | `GET /elevators/:code/corrections` | It lists withdrawals and cancellations too. |
| | `GET /follow-ups` | This waiting list has the visits whose follow-up is `open`. |
| Mechanic | `POST /elevators/:code/visits` | It reports a visit. |
| | `GET /components`, `/tariffs`, `/plans` | |
| Supervisor | `POST /elevators/:code/visits/:id/corrections` | It corrects a visit and its follow-ups, and returns each changed charge, before and after. |
| | `POST /elevators/:code/visits/:id/withdrawal` | It takes an `explanation`, and withdraws a report for good, as for wrong times or parts. |
| | `POST /elevators/:code/visits/:id/follow-up/cancellation` | It takes an `explanation`, and cancels an `open` follow-up for good. |
| | `POST /components`, `/tariffs`, `/plans` | |
| | `POST /elevators`, `PUT /elevators/:code` | They take `address`, `manager` (a member's id) and `needs_order`. Leaving out either of the last two clears it, in a `PUT` too. |
| | `POST /elevators/:code/contracts`, `DELETE …/contracts/:starts_on` | |
| | `GET /members`, `PUT /members/:id/role` | `role` is `manager`, `mechanic` or `supervisor`. |

## What's proved, and what's only tested

The proofs cover the calculation and some checks on a new report, for any visits and contracts. They
trust sign-in and the store. That the routes store just the reports that pass, and reply with what was
calculated, is only tested. SPEC.md has three rules:

1. **One fault episode uses at most one callout.** That's proved. It's also proved that a report joins
   an episode only if it fits a visit there, or is a free return whose job has a report that does. And
   a report with the same diagnosis, failure time and trip counter as an earlier repair is proved to
   share its episode or be a free return, apart from damage and follow-ups. Otherwise, which episode a
   report joins when it fits several is only tested.
2. **Freeing a trapped passenger is never refused for lack of allowance.** It's proved that under a
   contract a release adds nothing to the customer's share, and that a release alone is never
   chargeable there and uses no callout. It's also proved that a release never needs an order number.
   That its report is accepted with no callouts left is only tested.
3. **Each visit's cost is divided exactly.** It's proved that each line of the cost is its exact price,
   rounded to the cent, and is paid as the table and the plan say, so that the three shares add up.
   Finding the day's tariff, German dates and weekends are only tested.

These are proved too:
- A year never gives more callouts than its allowance, and a visit is `no_callouts_left` only if all are
  used. That the earliest visits get them is only tested.
- A follow-up is a free return just when the visit that it follows is one, and never uses a callout. Any
  other report is a free return just when its episode's first job was over when it began. A repair of
  damage is never free.
- A report that's neither damage nor a follow-up is free if it fits a free return. It's also free if it
  fits a repair whose episode's first job was over, unless that's a follow-up for damage that hadn't
  ended when the report's job began.
- Overlapping repairs of one fault are one job, apart from follow-ups. Keeping unrelated jobs apart, the
  job of a release or a follow-up, and that all of a returning crew is free are only tested.
- A failure from more than 300 days before its visit is refused. So is a follow-up that wasn't
  announced, or that's already done by reports that it doesn't overlap.
- Charges come from the elevator's own contracts and reports, each once and as last corrected, leaving
  out withdrawn ones. Order numbers play no part in them.
- Comparing the charges before and after a correction lists just those that differ.
- No route alters or removes a report or a correction, and a manager can open only the stored rows of
  their own elevators. That no reply tells them of another's is only tested.

Every change to the data is checked as it's made, for the caller's role, the quotas and overlapping
contracts. The waiting list, the order of refusals, crashes, retries and simultaneous requests are only
tested. So is the rule that colleagues who report the same fault get the same shares whoever reports
first. NOTES.md gives that rule exactly, with its rare exception.

`stet prove` checks the proofs, and `stet prove --list-claims` lists them all. `stet test --scripts` runs
the tests, including the example above in test/walkthrough.sh. slow/largest.stet, which is run by hand,
fills elevators with the largest reports.
