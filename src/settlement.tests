import time
import ./episodes { Cause, RepeatWindow }
import ./samples { contract_from }

type Kind = repair | release | both

// A visit that many days into 2027. A release costs 30, and a repair 100.
fn visit(day: Int, path: Str, kind: Kind = :repair, cause: Cause = :wear) -> Facts {
  moment = samples.at("2027-01-01T12:00:00Z") + 24h * day
  finding = Finding {
    failed_at: moment,
    finished_at: moment,
    trip_counter: 0,
    component: samples.lineage(path),
    cause,
    is_repair: kind is not :release,
    window: RepeatWindow { days: 30, trips: 1_000 },
  }

  cost = Cost {
    release: if kind is :repair { 0 } else { 30 },
    travel: 0,
    labor: if kind is :release { 0 } else { 100 },
    weekend_surcharge: 0,
    minor_parts: 0,
    major_parts: 0,
  }

  Facts { finding, failed_on: time.date(moment), cost }
}

// 2027 and 2028 have one callout each.
fn settled(visits: [Facts]) -> List<Settlement> {
  settle(visits, [contract_from("2027-01-01", 1), contract_from("2028-01-01", 1)])
}

fn reasons(visits: [Facts]) -> List<Reason> { settled(visits).map(it => it.reason) }

test "a fault uses one callout, and the next fault finds none left" {
  expect reasons([visit(0, "doors"), visit(1, "doors"), visit(2, "drive"), visit(3, "drive")])
    == [:callout_used, :fault_not_fixed, :no_callouts_left, :fault_not_fixed]
}

test "an episode that runs into a new year uses none of that year's callouts" {
  expect reasons([visit(364, "doors"), visit(365, "doors"), visit(365, "drive")])
    == [:callout_used, :fault_not_fixed, :callout_used]
}

test "unused callouts don't carry over" {
  expect reasons([visit(365, "doors"), visit(366, "drive")]) == [:callout_used, :no_callouts_left]
}

test "damage uses no callout" {
  expect reasons([visit(0, "doors", cause: :misuse), visit(1, "drive")]) == [:damage, :callout_used]
}

test "a return is free without a contract too" {
  expect reasons([visit(-9, "doors"), visit(-8, "doors")]) == [:no_contract, :fault_not_fixed]
}

test "a release leaves the callout for the repair that follows" {
  expect reasons([visit(0, "doors", :release), visit(1, "doors")])
    == [:passenger_release, :callout_used]
}

test "the plan pays for a release when the callouts have run out" {
  results = settled([visit(0, "doors"), visit(1, "drive", :release), visit(2, "brake", :both)])
  expect results[1].shares == Shares { plan: 30, manufacturer: 0, customer: 0 }
  expect results[2].shares == Shares { plan: 30, manufacturer: 0, customer: 100 }
}

type Gap = Int where 0 <= it <= 45
type PathIndex = Int where 0 <= it < 5
data Step { days_later: Gap, path: PathIndex, kind: Kind, cause: Cause }

test "a later visit never changes an earlier one's charges" (steps: List<Step>) {
  paths = ["doors", "doors/operator", "doors/operator/belt", "doors/landing/lock", "drive"]
  var visits = List<Facts>(), day = 300
  for step in steps {
    day += step.days_later
    before = settled(visits)
    visits.push(visit(day, paths[step.path], step.kind, step.cause))
    expect settled(visits)[..before.size] == before
  }
}
