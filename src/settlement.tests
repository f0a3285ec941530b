import sim
import tasks
import time
import ./diagnosis { Cause }
import ./repeat_window { RepeatWindow }
import ./samples { contract_from }

type Kind = repair | release | both

// A visit that many days into 2027. A release costs 30, and a repair 100.
fn visit(day: Int, path: Str, kind: Kind = :repair, cause: Cause = :wear) -> Facts {
  moment = samples.at("2027-01-01T12:00:00Z") + 24h * day
  finding = Finding {
    failed_at: moment,
    started_at: moment,
    finished_at: moment,
    trip_counter: 0,
    component: samples.lineage(path),
    cause,
    is_repair: kind is not :release,
    window: RepeatWindow { days: 30, trips: 1_000 },
  }

  cost = Cost {
    release: if kind is :repair { 0 } else { 30 },
    travel: 0,
    labor: if kind is :release { 0 } else { 100 },
    weekend_surcharge: 0,
    minor_parts: 0,
    major_parts: 0,
  }

  Facts { finding, failed_on: time.date(moment), cost }
}

// 2027 and 2028 have one callout each.
fn settled(visits: [Facts]) -> List<Settlement> {
  settle(visits, [contract_from("2027-01-01", 1), contract_from("2028-01-01", 1)])
}

fn reasons(visits: [Facts]) -> List<Reason> { settled(visits).map(it => it.reason) }

test "a fault uses one callout, and the next fault finds none left" {
  expect reasons([visit(0, "doors"), visit(1, "doors"), visit(2, "drive"), visit(3, "drive")])
    == [:callout_used, :fault_not_fixed, :no_callouts_left, :fault_not_fixed]
}

test "an episode that runs into a new year uses none of that year's callouts" {
  expect reasons([visit(364, "doors"), visit(365, "doors"), visit(365, "drive")])
    == [:callout_used, :fault_not_fixed, :callout_used]
}

test "unused callouts don't carry over" {
  expect reasons([visit(365, "doors"), visit(366, "drive")]) == [:callout_used, :no_callouts_left]
}

test "damage uses no callout" {
  expect reasons([visit(0, "doors", cause: :misuse), visit(1, "drive")]) == [:damage, :callout_used]
}

test "a return is free without a contract too" {
  expect reasons([visit(-9, "doors"), visit(-8, "doors")]) == [:no_contract, :fault_not_fixed]
}

test "a release leaves the callout for the repair that follows" {
  expect reasons([visit(0, "doors", :release), visit(1, "doors")])
    == [:passenger_release, :callout_used]
}

test "the plan pays for a release when the callouts have run out" {
  results = settled([visit(0, "doors"), visit(1, "drive", :release), visit(2, "brake", :both)])
  expect results[1].shares == Shares { plan: 30, manufacturer: 0, customer: 0 }
  expect results[2].shares == Shares { plan: 30, manufacturer: 0, customer: 100 }
}

// The reason of a follow-up to the last of the visits, made on that day.
fn follow_up_reason(visits: [Facts], day: Int) -> Reason {
  var follow_up = copy visits[visits.size - 1]
  follow_up.finding.started_at = visit(day, "doors").finding.started_at
  follow_up.finding.finished_at = follow_up.finding.started_at
  follow_up.finding.follows = visits.size - 1
  reasons(visits + [follow_up])[visits.size]
}

test "a follow-up is decided under the contract of its failure, in whichever year it's made" {
  day = each(9, 400, 800)
  expect follow_up_reason([visit(0, "doors")], day) == :same_callout
  expect follow_up_reason([visit(-1, "doors")], day) == :no_contract
  expect follow_up_reason([visit(0, "doors", cause: :external)], day) == :damage
  expect follow_up_reason([visit(0, "drive"), visit(1, "doors")], day) == :no_callouts_left
  expect follow_up_reason([visit(0, "doors"), visit(1, "doors")], day) == :fault_not_fixed
}

test "nothing is charged if a follow-up isn't for the fault of an earlier repair" {
  first = visit(0, "doors")
  var follow_up = each(
    visit(1, "doors"),
    visit(0, "drive"),
    visit(0, "doors", :release),
    visit(0, "doors", cause: :misuse),
  )
  follow_up.finding.follows = 0
  sim.allow_panics(1)
  expect tasks.isolated(() => settled([first, follow_up])) fails tasks.StopReport { .. }
}

type Hour = Int where 0 <= it <= 7
type Hours = Int where 1 <= it <= 4

// One mechanic's time on a fault.
data Shift { start: Hour, hours: Hours, kind: Kind }

fn Shift.report(self, day: Int, path: Str, cause: Cause) -> Facts {
  var facts = visit(day, path, @kind, cause)
  facts.finding.started_at += 1h * @start
  facts.finding.finished_at += 1h * (@start + @hours)
  facts.cost.travel = 10
  facts
}

fn Shift.repairs_through(self, hour: Int) -> Bool {
  @kind is not :release and @start < hour < @start + @hours
}

// Returns whether there was an hour, up to this one, at which the repairs that had begun were over.
fn were_repairs_over(shifts: [Shift], by_hour: Int) -> Bool {
  for hour in 0..=by_hour {
    has_begun = shifts.any(it => it.kind is not :release and it.start < hour)
    if has_begun and not shifts.any(it => it.repairs_through(hour)) { return true }
  }

  false
}

test "each of a crew is decided by its own day of failure" {
  crew = Shift { start: 0, hours: 1, kind: :repair }.report(400, "doors", :wear)
  first = Facts { ..crew, failed_on: samples.date("2027-12-31") }
  uncovered = Facts { ..crew, failed_on: samples.date("2026-12-31") }
  expect reasons([first, crew, uncovered]) == [:callout_used, :same_callout, :no_contract]
  expect reasons([uncovered, first]) == [:no_contract, :callout_used]
  expect reasons([visit(0, "drive"), first, crew, first])
    == [:callout_used, :no_callouts_left, :callout_used, :same_callout]
}

test "a visit is a free return just when the first job was over" (drawn: List<Shift>) {
  shifts = drawn.sorted_by(it => it.start)
  results = settled(shifts.map(it => it.report(0, "doors", :wear)))
  for at, shift in shifts {
    is_return = were_repairs_over(shifts, shift.start)
    expect results[at].reason.decision == if is_return { :free_return } else { :included }
    expect results[at].episode == 0
  }

  expect callouts_used(results, 0) == min(shifts.count(it => it.kind is not :release), 1)
}

const paths = ["doors", "doors/operator", "doors/operator/belt", "doors/landing/lock", "drive"]

type Gap = Int where 0 <= it <= 45
type PathIndex = Int where 0 <= it < 5
data Step { days_later: Gap, path: PathIndex, kind: Kind, cause: Cause }

test "a later visit never changes an earlier one's charges" (steps: List<Step>) {
  var visits = List<Facts>(), day = 300
  for step in steps {
    day += step.days_later
    before = settled(visits)
    visits.push(visit(day, paths[step.path], step.kind, step.cause))
    expect settled(visits)[..before.size] == before
  }
}

test "who reports first changes no report's shares" (
  others: List<Step>,
  crew: List<Shift>,
  path: PathIndex,
  cause: Cause,
) {
  // The others' visits come before, between and after the crew's, which is on day 45.
  var visits = List<Facts>(), day = 0
  for step in others {
    day += step.days_later
    visits.push(
      Shift { start: 2, hours: 1, kind: step.kind }.report(day, paths[step.path], step.cause)
    )
  }

  reports = crew.map(it => it.report(45, paths[path], cause))
  forward = shares_by_report(visits + reports)
  backward = shares_by_report(visits + reports.reversed())
  expect forward == backward[..visits.size] + backward[visits.size..].reversed()
}

// Takes visits in the order that they were reported, and returns their shares in that order.
fn shares_by_report(reports: [Facts]) -> List<Shares> {
  order = List.filled_by(reports.size, i => i).sorted_by(i => reports[i].finding.started_at)
  results = settled(order.map(i => reports[i]))
  List.filled_by(reports.size, i => results[order.find(i) else panic("each has a place")].shares)
}

data Colleague { path: DoorPath, kind: Kind, cause: Cause }
type DoorPath = Int where 0 <= it < 4

test "all of a crew that comes back is free, except for new damage" (
  first: List<Colleague>,
  last: List<Colleague>,
) {
  // Only the report about the doors as a whole is sure to fit both the belt and each colleague's.
  crew = first + [Colleague { path: 0, kind: :repair, cause: :wear }] + last
  reports =
    crew.map(it => Shift { start: 0, hours: 1, kind: it.kind }.report(7, paths[it.path], it.cause))
  results = settled([visit(0, "doors/operator/belt")] + reports)
  for at, colleague in crew {
    expect (results[at + 1].reason is :fault_not_fixed) == not colleague.cause.is_damage
  }

  expect callouts_used(results, 0) == 1
}
