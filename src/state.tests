// These tests break each rule in `State.rules` on purpose. The routes never do, so nothing else
// would notice if a rule were weakened.
import ./samples

// Returns whether the rules let Ann, in this role, make the edit.
fn is_allowed(before: State, role: Role, make_edit: fn(edit State)) -> Bool {
  var after = copy before, tx = saved_state.fake_tx("ann", Moment.epoch(), role: role.rank)
  make_edit(edit after)
  saved_state.run_rules(before, after, edit tx)
  tx.broken_rule is none
}

test "supervisors add components, which then never change" {
  doors = Component { name: "Doors", lineage: ["doors"] }
  var saved = State {}
  expect is_allowed(saved, :supervisor, state => state.components.put("doors", doors))
  expect not is_allowed(saved, :mechanic, state => state.components.put("doors", doors))

  saved.components.put("doors", doors)
  expect not is_allowed(saved, :supervisor, state => state.components.remove("doors"))
}

test "only supervisors change the terms" {
  (role, year) = (each(Role.all), samples.contract_from("2027-01-01", 1))
  may = role is :supervisor
  expect is_allowed(State {}, role, state => state.plans.put("basis", year.plan)) == may
  expect is_allowed(State {}, role, state => state.tariffs.put(year.starts_on, samples.terms))
    == may
}

test "only supervisors change an elevator or its manager" {
  (role, row) = (each(Role.all), Private("e1", Elevator { address: "Ring 1" }))
  may = role is :supervisor
  expect is_allowed(State {}, role, state => state.elevators.put("e1", row)) == may
  expect is_allowed(State {}, role, state => state.managers.put("e1", "ann")) == may
}

fn add_year(edit state: State, starts_on: Str) {
  year = samples.contract_from(starts_on, 1)
  state.contracts.put(("e1", year.starts_on), Private("e1", year))
}

test "only supervisors change contracts, and no day is in two of an elevator's" {
  var saved = State {}
  add_year(edit saved, "2027-01-01")
  expect is_allowed(saved, :supervisor, state => add_year(edit state, "2028-01-01"))
  expect not is_allowed(saved, :mechanic, state => add_year(edit state, "2028-01-01"))
  expect not is_allowed(saved, :supervisor, state => add_year(edit state, "2027-12-31"))
}

test "an elevator has at most 200 contract years" {
  var saved = State {}
  for year in 2001..2200 { add_year(edit saved, "{year}-01-01") }
  expect is_allowed(saved, :supervisor, state => add_year(edit state, "2200-01-01"))
  add_year(edit saved, "2200-01-01")
  expect not is_allowed(saved, :supervisor, state => add_year(edit state, "2201-01-01"))
}
