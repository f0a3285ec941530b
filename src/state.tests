// These tests break each rule in `State.rules` on purpose. The routes never do, so nothing else
// would notice if a rule were weakened.
import ./samples
import ./work { VisitKind, Work }

// Returns whether the rules let Ann, in this role, make the edit.
fn is_allowed(before: State, role: Role, make_edit: fn(edit State)) -> Bool {
  var after = copy before, tx = saved_state.fake_tx("ann", Moment.epoch(), role: role.rank)
  make_edit(edit after)
  saved_state.run_rules(before, after, edit tx)
  tx.broken_rule is none
}

test "supervisors add components, which then never change" {
  doors = Component { name: "Doors", lineage: ["doors"] }
  var saved = State {}
  expect is_allowed(saved, :supervisor, state => state.components.put("doors", doors))
  expect not is_allowed(saved, :mechanic, state => state.components.put("doors", doors))

  saved.components.put("doors", doors)
  expect not is_allowed(saved, :supervisor, state => state.components.remove("doors"))
}

test "only supervisors change the terms" {
  (role, year) = (each(Role.all), samples.contract_from("2027-01-01", 1))
  may = role is :supervisor
  expect is_allowed(State {}, role, state => state.plans.put("basis", year.plan)) == may
  expect is_allowed(State {}, role, state => state.tariffs.put(year.starts_on, samples.terms))
    == may
}

test "only supervisors change an elevator or its manager" {
  (role, row) = (each(Role.all), Private("e1", Elevator { address: "Ring 1" }))
  may = role is :supervisor
  expect is_allowed(State {}, role, state => state.elevators.put("e1", row)) == may
  expect is_allowed(State {}, role, state => state.managers.put("e1", "ann")) == may
}

fn add_year(edit state: State, starts_on: Str) {
  year = samples.contract_from(starts_on, 1)
  state.contracts.put(("e1", year.starts_on), Private("e1", year))
}

test "only supervisors change contracts, and no day is in two of an elevator's" {
  var saved = State {}
  add_year(edit saved, "2027-01-01")
  expect is_allowed(saved, :supervisor, state => add_year(edit state, "2028-01-01"))
  expect not is_allowed(saved, :mechanic, state => add_year(edit state, "2028-01-01"))
  expect not is_allowed(saved, :supervisor, state => add_year(edit state, "2027-12-31"))
}

test "an elevator has at most 200 contract years" {
  var saved = State {}
  for year in 2001..2200 { add_year(edit saved, "{year}-01-01") }
  expect is_allowed(saved, :supervisor, state => add_year(edit state, "2200-01-01"))
  add_year(edit saved, "2200-01-01")
  expect not is_allowed(saved, :supervisor, state => add_year(edit state, "2201-01-01"))
}

fn put_visit(
  edit state: State,
  id: Int,
  symptoms: Str = "Stuck",
  kind: VisitKind = :repair,
  elevator: Str = "e1",
) {
  done = Work { started_at: Moment.epoch(), finished_at: Moment.epoch(), kind, parts: [] }
  row = Visit {
    mechanic: "ann",
    failed_at: Moment.epoch(),
    trip_counter: 0,
    symptoms,
    diagnosis: Diagnosis { component: "doors", cause: :wear },
    work: done,
    cost: done.cost(samples.terms.rates),
    repeat_window: samples.terms.repeat_window,
  }

  state.visits.put((elevator, "{id}"), Private(elevator, row))
}

test "staff add reports, which then never change" {
  var saved = State {}
  put_visit(edit saved, 1)
  expect is_allowed(saved, :mechanic, state => put_visit(edit state, 2))
  expect not is_allowed(saved, :manager, state => put_visit(edit state, 2))
  expect not is_allowed(saved, :supervisor, state => put_visit(edit state, 1, "Loud"))
  expect not is_allowed(saved, :supervisor, state => state.visits.remove(("e1", "1")))
}

test "an elevator has at most 2,000 visits" {
  expect is_allowed(State {}, :mechanic, state => for id in 0..2_000 { put_visit(edit state, id) })
  expect not is_allowed(
    State {},
    :mechanic,
    state => for id in 0..2_001 { put_visit(edit state, id) },
  )
}

const misused = Diagnosis { component: "doors", cause: :misuse }

fn amend(edit state: State) {
  state.amendments.put(("e1", "1"), Private("e1", Amendment { diagnosis: misused }))
}

fn record(edit state: State, explanation: Str, elevator: Str = "e1", id: Str = "c1") {
  row = Correction {
    visit: "1",
    supervisor: "ann",
    made_at: Moment.epoch(),
    explanation,
    before: misused,
    after: misused,
    changes: [],
  }

  state.corrections.put((elevator, id), Private(elevator, row))
}

test "only supervisors amend a report, and each amendment is recorded" {
  role = each(Role.all)
  expect is_allowed(State {}, role, state => {
    amend(edit state)
    record(edit state, "Kicked")
  }) == (role is :supervisor)

  expect not is_allowed(State {}, role, state => amend(edit state))
}

test "corrections never change" {
  var saved = State {}
  record(edit saved, "Kicked")
  expect not is_allowed(saved, :supervisor, state => record(edit state, "Pushed"))
  expect not is_allowed(saved, :supervisor, state => state.corrections.remove(("e1", "c1")))
}

test "only supervisors add corrections" {
  role = each(Role.all)
  expect is_allowed(State {}, role, state => record(edit state, "Kicked")) == (role is :supervisor)
}

test "a corrected report can be corrected again, but a withdrawal is final" {
  diagnosis: Diagnosis? = each(some(Diagnosis { ..misused, cause: :wear }), none)
  var saved = State {}
  saved.amendments.put(("e1", "1"), Private("e1", Amendment { diagnosis }))
  expect is_allowed(saved, :supervisor, state => {
    amend(edit state)
    record(edit state, "Kicked")
  }) == (diagnosis is not none)
}

type Lift = e1 | e2

table Kind      | stored: VisitKind {
  repair        | :repair
  older_release | :release
  release       | :release_alone(Moment.epoch())
  both          | :release_then_repair(Moment.epoch())
}

// Which of an elevator's reports is amended, counting back from the latest that isn't withdrawn.
type Recent = Int where 0 <= it <= 2
type Step = report(Kind) | correct(Recent) | withdraw(Recent)

// How many reports e1 starts with.
table Level       | reports: Int {
  nearly_full     | 1_998
  full            | 2_000
  nearly_overfull | 2_098
  overfull        | 2_100
}

test "a report is refused just when those that aren't withdrawn fill its quota" (
  level: Level,
  earlier: Kind,
  steps: [(Lift, Step); 24],
) {
  set_time_limit(120s)
  var saved = State {}
  for id in 0..level.reports { put_visit(edit saved, id, kind: earlier.stored) }

  // The ids of each elevator's reports that count.
  var counted: List<List<Int>> = [List.filled_by(level.reports, id => id), []]
  for number, (lift, step) in steps {
    edit ids = counted[Int(lift)]
    var after = copy saved, has_room = true
    match step {
      :report(kind) => {
        id = level.reports + number
        put_visit(edit after, id, kind: kind.stored, elevator: lift.name)
        has_room = ids.size < if kind is :repair { 2_000 } else { 2_100 }
        if has_room { ids.push(id) }
      }
      :correct(back) | :withdraw(back) => {
        at = Size.of(ids.size - 1 - back) else continue
        amendment = Amendment { diagnosis: if step is :correct(_) { misused } else { none } }
        after.amendments.put((lift.name, "{ids[at]}"), Private(lift.name, amendment))
        record(edit after, "Wrong", lift.name, "c{number}")
        if step is :withdraw(_) { ids.remove(at) }
      }
    }

    expect is_allowed(saved, :supervisor, state => state = copy after) == has_room
    if has_room { saved = after }
  }
}
