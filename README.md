# Included Elevator Callouts

An HTTP service that decides whether an elevator repair visit is included in the contract,
chargeable, or a free return to a fault that wasn't fixed. Mechanics report visits, building
managers see their charges and remaining callouts, and supervisors correct a diagnosis and see the
charges change. NOTES.md has the open questions and the finer rules.

## Running it

    stet build
    SUPERVISOR_NAME=sabine SUPERVISOR_PASSWORD='a long password' tmp/main

That makes the first supervisor. The server listens on `HOST`:`PORT` (127.0.0.1:8080), and keeps its
data in the folder `DATA` (data). In another shell:

```sh
URL=http://127.0.0.1:8080
field() { sed "s/.*\"$1\":\"\([^\"]*\)\".*/\1/"; }
api() { route=$1; shift; curl -sS "$URL$route" -H "Authorization: Bearer $token" "$@"; echo; }
token=$(curl -sS "$URL/login" --json '{"name":"sabine","password":"a long password"}' | field token)

api /components --json '{"code":"doors","name":"Doors"}'
api /components --json '{"code":"door-motor","name":"Door motor","parent":"doors"}'
api /tariffs --json '{"starts_on":"2026-01-01","repeat_window":{"days":30,"trips":10000},
  "rates":{"travel_fee":50,"hourly_rate":100,"weekend_surcharge_percent":50}}'
api /plans --json '{"code":"basis","name":"Basis","base_callouts":2,"trips_per_extra_callout":100000,
  "coverage":{"minor_parts_percent":100,"major_parts_percent":50,"weekends":false}}'
api /elevators --json '{"code":"e1","address":"Ring 1, Köln"}'
api /elevators/e1/contracts --json '{"plan":"basis","starts_on":"2027-01-01","trips_per_year":250000}'

# Included. The plan pays 550, and the customer 450 for half of the motor and for the Saturday.
visit=$(api /elevators/e1/visits --json '{"failed_at":"2027-01-02T09:00:00+01:00",
  "started_at":"2027-01-02T10:00:00+01:00","finished_at":"2027-01-02T11:00:00+01:00",
  "trip_counter":481200,"symptoms":"Door stays open",
  "diagnosis":{"component":"door-motor","cause":"wear"},
  "parts":[{"name":"Motor","class":"major","quantity":1,"unit_price":800}]}' | field id)
api /elevators/e1/callouts

# Now it's chargeable. The customer pays all 1,000, and gets the callout back.
api "/elevators/e1/visits/$visit/corrections" --json '{"explanation":"The door was forced",
  "diagnosis":{"component":"door-motor","cause":"misuse"}}'
```

## How a visit is decided

A contract year has the plan's `base_callouts`, and one more for each full `trips_per_extra_callout`
in the elevator's agreed `trips_per_year`.

A visit joins an earlier visit's **fault episode** if their components are related, and the failure
came within both the days and the trips of that visit's repeat window. Components are related if one
is or contains the other, or if they have the same parent. A cause is `wear`, `manufacturing_defect`,
`not_found`, `misuse` or `external`. The last two are damage, and new damage never joins an episode
that has had a repair.

Repairs for the same fault whose times overlap, directly or through another of them, are one **job**.
Times that only touch don't overlap: after a repair from 09:00 to 10:00, one from 10:00 is a return.
A release alone that begins during a job belongs to it, but isn't a repair, and doesn't lengthen it.
If a crew comes back to a fault that wasn't fixed, all its reports are free returns, except those of
new damage. Each report keeps its own cost, travel fee included, and is decided on its own cause and
day of failure, by the first row that fits:

| When | Decision | Reason | Who pays |
|-|-|-|-|
| The episode has had a repair in an earlier job | `free_return` | `fault_not_fixed` | The manufacturer |
| No contract covers the day of the failure | `chargeable` | `no_contract` | The customer |
| The visit only freed a passenger | `included` | `passenger_release` | The plan |
| The cause is damage | `chargeable` | `damage` | The customer, but the plan pays for a release |
| The episode has already used a callout | `included` | `same_callout` | As for `callout_used`, but it uses none |
| The year's callouts are used up | `chargeable` | `no_callouts_left` | The customer, but the plan pays for a release |
| Otherwise, using one callout | `included` | `callout_used` | The plan, but the customer pays for the parts and the weekend surcharge that it doesn't cover |

After a manufacturing defect, the manufacturer always pays for the parts.

## Routes

Bodies are JSON, and amounts are net euros. Lists take `?limit=` and `?from=`, which is the last
page's `next`. A write may have an `Idempotency-Key` header. Each role may do what those above it may.

| Who | Route | Notes |
|-|-|-|
| Anyone | `POST /join`, `POST /login` | `name` and `password`. The reply has the member's `id` and `token` |
| | `GET /healthz` | |
| Manager | `POST /logout` | |
| | `GET /elevators`, `GET /elevators/:code` | A manager sees only their own, here and below |
| | `GET /elevators/:code/callouts` | What remains today, and each contract year |
| | `GET /elevators/:code/visits`, `…/visits/:id` | Each with its cost, episode, decision and shares |
| | `GET /elevators/:code/corrections` | |
| Mechanic | `POST /elevators/:code/visits` | After a release add `passenger_freed_at`, and `"release_only":true` if no repair was tried |
| | `GET /components`, `/tariffs`, `/plans` | |
| Supervisor | `POST /elevators/:code/visits/:id/corrections` | The reply has each changed charge, before and after |
| | `POST /elevators/:code/visits/:id/withdrawal` | `explanation`. For a report with wrong times or parts |
| | `POST /components`, `/tariffs`, `/plans` | |
| | `POST /elevators`, `PUT /elevators/:code` | `address`, and `manager`, a member's id. Without one, it has no manager |
| | `POST /elevators/:code/contracts`, `DELETE …/contracts/:starts_on` | |
| | `GET /members`, `PUT /members/:id/role` | `role` is `manager`, `mechanic` or `supervisor` |

## What's proved, and what's tested

**Proved** of the calculation (src/settlement.stet and what it calls), for any visits and contracts:
- One fault episode uses at most one callout. A report is `same_callout` only if its episode has used
  one, and once it has, none of its later reports is charged for lack of callouts.
- The three shares add up to the visit's cost exactly. That none is negative is checked on every call.
- Under a contract, the cost of freeing a passenger adds nothing to the customer's share, and a visit
  that does only that is never chargeable and uses no callout.
- Repairs for the same fault whose times overlap, directly or through another of them, are one job.
  A visit is a free return just when its episode has had a repair, and the episode's first job was
  over when the visit began.
- A visit for the same fault as an earlier repair, unless it's damage, is a free return and costs the
  customer nothing if that episode's first job was over. That's always so if no repair was under way
  at the elevator. That work on another fault doesn't lengthen a job is only tested, and so is what
  counts as the same fault (the tree, the days and the trips).
- A contract year never gives more callouts than its allowance, and says that none are left only if
  all are used. Heavier use never gets a smaller allowance. The allowance's exact size, and which days
  a year covers, are only tested.

It's also proved that a manager can open only the stored rows of their own elevators, trusting sign-in
and the store.

**Checked on every change:** reports and corrections are never altered or removed, only a supervisor
amends a report or changes the terms, and an elevator's contract years don't overlap.

**Only tested:** that a crew's reports of one fault land in one episode, that all of a returning crew
is free, and that who reports first changes no shares. Also pricing and German weekends, reading
stored visits into the calculation, the replies, that a release is accepted with no callouts left,
and crashes, retries and simultaneous requests.
test/walkthrough.sh runs the example above, and slow/largest.stet fills an elevator to its quotas.
