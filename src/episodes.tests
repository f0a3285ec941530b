import ./component
import ./diagnosis { Cause }
import ./repeat_window { RepeatWindow, Trips }
import ./samples

const belt = "doors/operator/belt"
const lock = "doors/landing/lock"

// A visit that takes no time, and whose repair has to hold for 30 days or 1,000 trips.
fn repair(day: Int, path: Str, cause: Cause = :wear, trips: Trips = 0) -> Finding {
  moment = Moment.epoch() + 24h * day
  Finding {
    failed_at: moment,
    started_at: moment,
    finished_at: moment,
    trip_counter: trips,
    component: samples.lineage(path),
    cause,
    is_repair: true,
    window: RepeatWindow { days: 30, trips: 1_000 },
  }
}

fn release(day: Int, path: Str, cause: Cause = :wear, trips: Trips = 0) -> Finding {
  Finding { ..repair(day, path, cause, trips), is_repair: false }
}

// The visit, from and to those hours of its day.
fn Finding.during(self, from: Int, to: Int) -> Finding {
  Finding { ..self, started_at: @started_at + 1h * from, finished_at: @started_at + 1h * to }
}

// Each visit's episode, with an r if it's a return.
fn grouped(findings: [Finding]) -> Text {
  group(findings, jobs.find(findings))
    .map(it => "{it.episode}{if it.is_return { "r" } else { "" }}")
    .join(" ")
}

expect grouped([]) == ""

test "two faults keep their own episodes" {
  motor = "doors/operator/motor"
  expect grouped([repair(0, belt), repair(1, lock), repair(2, motor), repair(2, lock)])
    == "0 1 0r 1r"
}

test "the window closes just after its days or its trips" {
  last = repair(30, belt, trips: 1_000)
  expect grouped([repair(0, belt), last]) == "0 0r"
  expect grouped([repair(0, belt), Finding { ..last, failed_at: last.failed_at + 1s }]) == "0 1"
  expect grouped([repair(0, belt), Finding { ..last, trip_counter: 1_001 }]) == "0 1"
}

test "each visit opens a new window" {
  expect grouped([repair(0, belt), repair(25, belt), repair(50, belt), repair(81, belt)])
    == "0 0r 0r 3"
}

test "a second visit for the same call is a return, however late it is" {
  late = Finding { ..repair(90, belt), failed_at: Moment.epoch() - 1h }
  expect grouped([repair(0, belt), late]) == "0 0r"
}

test "trips count only for a failure that came after the visit had ended" {
  (first, next) = (repair(0, belt).during(9, 10), repair(20, belt, trips: 1_001))
  expect grouped([first, Finding { ..next, failed_at: first.finished_at }]) == "0 0r"
  expect grouped([first, Finding { ..next, failed_at: first.finished_at + 1s }]) == "0 1"
}

test "time alone decides after the trip counter has gone backward" {
  expect grouped([repair(0, belt, trips: 90_000), repair(30, belt, trips: 5)]) == "0 0r"
  expect grouped([repair(0, belt, trips: 90_000), repair(31, belt, trips: 5)]) == "0 1"
}

test "new damage is a new fault, but its repair has to hold too" {
  cause = each(Cause.misuse, Cause.external)
  expect grouped([repair(0, belt), repair(1, belt, cause), repair(2, belt, cause), repair(3, belt)])
    == "0 1 2 2r"
}

test "the first repair after a release is in its episode, and isn't a return" {
  cause = each(Cause.all)
  expect grouped([release(0, "doors"), repair(1, belt, cause), release(2, belt)]) == "0 0 0r"
}

test "a release in between doesn't hide a failed repair" {
  expect grouped([repair(0, belt), release(1, belt, :misuse), repair(2, belt)]) == "0 1 0r"
}

test "a fault that trapped someone inside the window is repaired as a return after it" {
  expect grouped([repair(0, belt), release(30, belt), repair(32, belt)]) == "0 0r 0r"
}

test "neither a later release nor a colleague hides a release that was a return" {
  other = each(
    release(40, belt, :external),
    repair(40, belt, :misuse),
    release(40, lock),
    repair(40, lock),
  )
  visits = [
    repair(0, belt),
    release(30, belt),
    other.during(8, 10),
    repair(40, "doors").during(9, 10),
  ]
  expect grouped(visits).ends_with(" 0r")
}

test "a return joins a failed repair, or else the latest release that was one" {
  earlier = [repair(0, belt), repair(5, lock), release(20, lock), release(25, belt)]
  expect grouped(earlier[..] + [repair(35, "doors")]) == "0 1 1r 0r 1r"
  expect grouped(earlier[..] + [repair(36, "doors")]) == "0 1 1r 0r 0r"
}

test "work on another fault doesn't make two jobs one" {
  visits = [
    repair(0, belt).during(9, 10),
    repair(0, lock).during(9, 12),
    repair(0, belt).during(11, 12),
  ]
  expect grouped(visits) == "0 1 0r"
}

test "a release belongs to the job that it begins during, and doesn't lengthen it" {
  (first, rescue) = (repair(0, belt).during(8, 10), release(0, belt).during(9, 12))
  expect grouped([first, rescue, repair(0, belt).during(11, 12)]) == "0 0 0r"
  expect grouped([first, release(0, belt).during(10, 11)]) == "0 0r"
}

test "a colleague who finds damage neither splits a fault nor ends its job" {
  damage = repair(0, belt, :misuse).during(9, 12)
  expect grouped([repair(0, belt).during(8, 10), damage, repair(0, belt).during(11, 12)]) == "0 1 0"
}

test "a colleague who finds damage doesn't hide a failed repair" {
  crew = [repair(7, belt, :misuse).during(9, 10), repair(7, belt).during(9, 10)]
  expect grouped([repair(0, belt), crew[0], crew[1]]) == "0 1 0r"
  expect grouped([repair(0, belt), crew[1], crew[0]]) == "0 0r 2"
}

test "each repair of damage has its own episode, which a release during it joins" {
  (damage, rescue) =
    (repair(0, belt, :misuse).during(9, 10), release(0, belt, :misuse).during(9, 11))
  expect grouped([damage, damage]) == "0 1"
  expect grouped([damage, rescue]) == "0 0" and grouped([rescue, damage]) == "0 0"
  expect grouped([repair(0, belt).during(9, 10), rescue]) == "0 1"
}

test "a repair that fits two faults makes one job of them, but not one episode" {
  visits = [
    repair(0, belt).during(8, 10),
    repair(0, lock).during(8, 13),
    repair(0, "doors").during(9, 10),
    repair(0, "doors").during(12, 13),
  ]
  expect grouped(visits) == "0 1 1 1"
}

test "repairs that overlap in a release's episode aren't returns to each other" {
  visits = [
    release(0, "doors"),
    repair(0, belt).during(8, 12),
    repair(0, lock).during(9, 10),
    repair(0, belt).during(11, 12),
  ]
  expect grouped(visits) == "0 0 0 0"
}

test "a whole crew is a return if one of its reports is, whoever reports first" {
  inside = each(repair(30, "doors", trips: 1_000), release(30, "doors", trips: 1_000)).during(0, 1)
  colleague = each(repair(30, belt, trips: 1_001), repair(30, lock)).during(0, 1)
  expect grouped([repair(0, belt), colleague]) == "0 1"
  expect grouped([repair(0, belt), inside, colleague]) == "0 0r 0r"
  expect grouped([repair(0, belt), colleague, inside]) == "0 0r 0r"
}

test "the fault that a job came back to comes before a colleague's" {
  (first, other) = (repair(0, belt), repair(7, lock).during(8, 12))
  crew = [repair(7, lock).during(9, 12), repair(7, "doors").during(10, 11)]
  expect grouped([first, other, crew[0]]) == "0 1 1"
  expect grouped([first, other, crew[0], crew[1]]) == "0 0r 0r 0r"
}

test "a release whose fault was repaired comes before that, if the visit fits no repair" {
  // The job comes back to the damaged lock, but of the earlier visits the belt fits only the
  // release.
  earlier = [release(0, "doors"), repair(0, lock), repair(1, lock, :misuse)]
  job = [lock, belt, "doors"].map(path => repair(7, path).during(9, 10))
  expect grouped(earlier[..] + job) == "0 0 2 2r 0r 0r"

  damage = repair(7, belt, :misuse).during(9, 10)
  expect grouped(earlier[..] + [damage] + job) == "0 0 2 3 2r 2r 2r"
}

test "a release during a return is a return, whoever reports first" {
  (back, rescue) = (repair(7, "doors").during(9, 10), release(7, lock).during(9, 10))
  expect grouped([repair(0, belt), back, rescue]) == "0 0r 0r"
  expect grouped([repair(0, belt), rescue, back]) == "0 0r 0r"
}

test "a colleague who finds damage doesn't hide a return that follows a release" {
  (damage, back) = (repair(32, belt, :misuse).during(9, 10), repair(32, belt).during(9, 10))
  expect grouped([repair(0, belt), release(30, belt), damage, back]) == "0 0r 2 0r"
}

test "a crew doesn't come back to a repair that ended after it began" {
  visits = [
    repair(0, lock).during(8, 12),
    repair(0, belt).during(9, 10),
    repair(0, "doors").during(11, 12),
  ]
  expect grouped(visits) == "0 1 1r"
}

// `fits` is whether it looks like the fault of a visit to the belt on day 0.
data Later { finding: Finding, fits: Bool }

// Visits of every cause and kind, on each side of each limit of the tree and the window.
fn every_later_visit() -> List<Later> {
  places = [(belt, true), ("doors", true), (lock, false), ("drive", false)]
  failures: List<(Int, Trips, Bool)> = [(30, 1_000, true), (30, 1_001, false), (31, 0, false)]
  var visits = List<Later>()
  for (path, is_related) in places {
    for (day, trips, is_inside) in failures {
      for cause in Cause.all {
        for finding in [repair(day, path, cause, trips), release(day, path, cause, trips)] {
          visits.push(Later { finding, fits: is_related and is_inside })
        }
      }
    }
  }

  visits
}

test "a visit stays out of an episode unless it fits, and damage stays out of a repaired one" {
  cause = each(Cause.all)
  first = each(repair(0, belt, cause), release(0, belt, cause))
  for later in every_later_visit() {
    joins = later.fits and not (first.is_repair and later.finding.cause is :misuse | :external)
    expect grouped([first, later.finding])
      == if not joins { "0 1" } else if first.is_repair { "0 0r" } else { "0 0" }
  }
}

test "a report makes another a return only if it shows a failed repair, and they're one job" {
  is_overlapping = each(true, false)
  start = if is_overlapping { 9 } else { 10 }
  visits = every_later_visit()
  for a in visits.filter(it => it.finding.is_repair) {
    for b in visits.filter(it => it.finding.failed_at == a.finding.failed_at) {
      findings = [repair(0, belt), a.finding.during(8, 10), b.finding.during(start, 11)]
      placed = group(findings, jobs.find(findings))
      is_one_job =
        is_overlapping and component.are_related(a.finding.component, b.finding.component)
      shows_failed_repair = b.fits and b.finding.cause is not :misuse | :external
      expect placed[1].is_return
        == (a.finding.cause is not :misuse | :external
          and (a.fits or (is_one_job and shows_failed_repair)))

      if is_overlapping {
        expect placed[2].is_return
          == (b.finding.cause is not :misuse | :external
            and (b.fits or (is_one_job and placed[1].is_return)))
      }
    }
  }
}

// A follow-up to the visit at that position, whose fault is from day 0.
fn Finding.following(self, position: Size) -> Finding {
  Finding { ..self, failed_at: Moment.epoch(), follows: position }
}

test "a chain of follow-ups is one episode, whatever the cause, the days and the trips" {
  cause = each(Cause.all)
  (second, third) = (repair(100, belt, cause, 50_000), repair(900, belt, cause))
  expect grouped([repair(0, belt, cause), second.following(0), third.following(1)]) == "0 0 0"
}

test "a follow-up is a return just if the visit that it follows is" {
  (first, back) = (repair(0, belt), repair(7, belt))
  expect grouped([first, back, repair(14, belt).following(0), repair(15, belt).following(1)])
    == "0 0r 0 0r"
}

test "a follow-up passes over a later episode, and opens a window from its own day and counter" {
  visits = [repair(0, belt), repair(50, belt), repair(100, belt, trips: 5_000).following(0)]
  expect grouped(visits + [repair(130, belt, trips: 6_000)]) == "0 1 0 0r"
  expect grouped(visits + [repair(130, belt, trips: 6_001)]) == "0 1 0 3"
  expect grouped(visits + [repair(131, belt, trips: 6_000)]) == "0 1 0 3"
}

test "a follow-up neither lengthens the first job nor links a later repair to it" {
  visits = [
    repair(0, belt).during(8, 9),
    repair(0, belt).during(8, 10),
    repair(0, belt).during(9, 15).following(0),
    repair(0, belt).during(9, 11),
    repair(0, belt).during(11, 12),
  ]
  expect grouped(visits) == "0 0 0 0 0r"
}

test "a follow-up's counter doesn't make the job that announced it a return" {
  (earlier, crew) = (repair(-7, belt), repair(0, belt, trips: 5_000))
  with_new_controller = repair(0, belt).during(9, 10).following(1)
  expect grouped([earlier, crew.during(8, 9), crew.during(8, 10), with_new_controller]) == "0 1 1 1"
}

test "a colleague who forgets to follow starts no episode, whoever begins or reports first" {
  (first, follow_up) = (repair(0, belt), repair(60, belt).during(9, 10).following(0))
  forgot = each(repair(60, belt), release(60, belt))
  expect grouped([first, follow_up, forgot.during(9, 10)]) == "0 0 0r"
  expect grouped([first, forgot.during(9, 10), follow_up]) == "0 0r 0"
  expect grouped([first, repair(60, belt).during(8, 10), follow_up]) == "0 0r 0"
  expect grouped([first, forgot.during(8, 9), follow_up]) == "0 1 0"
}

test "a follow-up that begins during a new repair doesn't make it a return if either is damage" {
  (planned, new) = each((Cause.wear, Cause.misuse), (Cause.misuse, Cause.wear))
  follow_up = repair(60, belt, planned).during(9, 11).following(0)
  expect grouped([repair(0, belt, planned), repair(60, belt, new).during(8, 10), follow_up])
    == "0 1 0"
}

test "new damage during a follow-up is a new fault" {
  cause = each(Cause.wear, Cause.misuse)
  follow_up = repair(7, belt, cause).during(9, 11).following(0)
  damage = each(repair(7, belt, :misuse), release(7, belt, :misuse)).during(10, 11)
  expect grouped([repair(0, belt, cause), follow_up, damage]) == "0 0 2"
}

test "a release joins the repair of its damage, though a follow-up is under way" {
  visits = [
    repair(0, belt),
    repair(7, belt).during(8, 12).following(0),
    repair(7, belt, :misuse).during(9, 12),
    release(7, belt, :misuse).during(10, 11),
  ]
  expect grouped(visits) == "0 0 2 2"
}

type Run = Int where 0 <= it <= 2_000

test "only the trips since a visit ended count against it, whatever kind it was" (
  at_failure: Run,
  at_finish: Run,
  since: Run,
) {
  // Day 50 is inside the days of the second visit alone.
  for visit in [repair(25, belt), release(25, belt), repair(25, belt).following(0)] {
    first = repair(0, belt, trips: at_failure)
    second = Finding { ..visit, trip_counter: at_failure, trip_counter_at_finish: at_finish }
    expect grouped([first, second, repair(50, belt, trips: at_finish + since)])
      .ends_with(if since <= 1_000 { " 0r" } else { " 2" })
  }
}

// Repairs and releases on day 60 that begin before, with and after one another.
fn every_visit_of_a_day() -> List<Finding> {
  var visits = List<Finding>()
  for path in [belt, lock, "doors"] {
    for cause in [Cause.wear, :misuse] {
      for (from, to) in [(8, 10), (9, 10), (9, 12), (10, 11), (11, 12)] {
        visits.push(repair(60, path, cause).during(from, to))
        visits.push(release(60, path, cause).during(from, to))
      }
    }
  }

  visits
}

// The returns, other than follow-ups, among visits that are in the order of their reports.
fn returns_among(reported: [Finding]) -> List<Finding> {
  findings = reported.sorted_by(it => it.started_at)
  var returns = List<Finding>()
  for at, placed in group(findings, jobs.find(findings)) {
    if placed.is_return and findings[at].follows is none { returns.push(findings[at]) }
  }

  returns
}

test "a follow-up for damage makes and hides no return until it has ended" {
  path = each(belt, "doors")
  earlier = [repair(0, path, :misuse), repair(40, each(belt, "drive"))]
  follow_up = repair(60, path, :misuse).during(9, 12).following(0)
  visits = every_visit_of_a_day()
  for a in visits {
    for b in visits {
      expect returns_among(earlier[..] + [a, follow_up, b]) == returns_among(earlier[..] + [a, b])
    }
  }
}

test "every related breakdown is a return if a follow-up begins during its repair" {
  path = each(belt, "doors")
  follow_up = repair(60, path).during(each(9, 10), 11).following(0)
  visits = every_visit_of_a_day()
  breakdowns = visits.filter(it => {
    it.is_repair
      and it.cause is :wear
      and it.started_at <= follow_up.started_at < it.finished_at
      and component.are_related(it.component, follow_up.component)
  })

  for breakdown in breakdowns {
    for a in visits {
      for b in visits {
        expect returns_among([repair(0, path), a, breakdown, b, follow_up]).has(breakdown)
      }
    }
  }
}

test "a follow-up on the doors treats the belt's repairs the same, whatever is done to the lock" {
  (first, follow_up) = (repair(0, "doors"), repair(60, "doors").during(each(9, 10, 11), 12))
  of_a_day = every_visit_of_a_day().filter(it => it.is_repair)
  belts = of_a_day.filter(it => it.component == samples.lineage(belt))
  for other in of_a_day.filter(it => it.component == samples.lineage(lock)) {
    for a in belts {
      for b in belts {
        expect returns_among([first, other, a, b, follow_up.following(0)]).filter(it => it != other)
          == returns_among([first, a, b, follow_up.following(0)])
      }
    }
  }
}
