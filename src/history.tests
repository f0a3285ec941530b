// Histories in which colleagues report among other visits, and many begin at the same moment.
import ./changes
import ./diagnosis { Cause, Diagnosis }
import ./german_time
import ./ranking { crew_of }
import ./repeat_window { RepeatWindow }
import ./samples
import ./work { Cost }

table Place | path: Str {
  belt      | "doors/operator/belt"
  motor     | "doors/operator/motor"
  lock      | "doors/landing/lock"
  doors     | "doors"
  drive     | "drive"
}

const noon = samples.at("2026-06-01T12:00:00+02:00")

// Hours are counted from noon, and there are few of them, so that visits often tie.
type Hour = Int where 0 <= it <= 3
type Hours = Int where 1 <= it <= 4

// Two steps of the counter are outside a repeat window, and one is inside.
type CounterSteps = Int where 0 <= it <= 2

// A repeat window of 0 days closes when its visit ends, and only the trips can close one of a day.
type WindowDays = Int where 0 <= it <= 1

// No contract covers last year.
type Failure = after(Hour) | last_year

// What colleagues agree on.
data Fault {
  place: Place,
  cause: Cause = :wear,
  steps: CounterSteps = 0,
  failure: Failure = :after(0),
  window_days: WindowDays = 0,
}

data Shift { start: Hour, hours: Hours, is_repair: Bool, steps_at_finish: CounterSteps? = none }
data Report { fault: Fault, shift: Shift }

fn Report.entry(self, id: Int) -> Entry {
  Report { fault, shift } = self
  failed_at = if fault.failure is :after(hours) { noon + 1h * hours } else { noon - 24h * 365 }
  started_at = max(noon + 1h * shift.start, failed_at)
  finding = Finding {
    failed_at,
    started_at,
    finished_at: started_at + 1h * shift.hours,
    trip_counter: 600 * fault.steps,
    trip_counter_at_finish: if shift.steps_at_finish is some(steps) { 600 * steps } else { none },
    component: samples.lineage(fault.place.path),
    cause: fault.cause,
    is_repair: shift.is_repair,
    window: RepeatWindow { days: fault.window_days, trips: 1_000 },
  }

  cost = Cost {
    release: 30,
    travel: 0,
    labor: if shift.is_repair { 100 } else { 0 },
    weekend_surcharge: 0,
    minor_parts: 0,
    major_parts: 0,
  }

  Entry {
    id: "{id}",
    diagnosis: Diagnosis { component: fault.place.name, cause: fault.cause },
    facts: Facts { finding, failed_on: german_time.date_of(finding.failed_at), cost },
  }
}

// Takes reports in the order that they were made, and gives each its position as an id.
fn history_of(reports: [Report], callouts: Int) -> History {
  entries = List.filled_by(reports.size, id => reports[id].entry(id))
  History.of(entries, [samples.contract_from("2026-01-01", callouts)])
}

fn charges_for(reports: [Report], callouts: Int) -> List<Charge> {
  settled = history_of(reports, callouts)
  List.filled_by(reports.size, id => settled.charge_of("{id}") else panic("each has a charge"))
}

fn decisions(reports: [Report]) -> List<Decision> { charges_for(reports, 1).map(it => it.decision) }

// Any order of a crew can be reached by swapping two of them at a time.
fn swaps_that_change_shares(reports: [Report], callouts: Int = 1) -> List<(Int, Int)> {
  expected = charges_for(reports, callouts).map(it => it.shares)
  var swaps = List<(Int, Int)>()
  for second in 0..reports.size {
    for first in 0..second {
      if reports[first].fault != reports[second].fault { continue }
      var swapped = copy reports
      swapped.swap(first, second)
      var shares = charges_for(swapped, callouts).map(it => it.shares)
      shares.swap(first, second)
      if shares != expected { swaps.push((first, second)) }
    }
  }

  swaps
}

fn repair(place: Place, start: Hour = 0, hours: Hours = 1, cause: Cause = :wear) -> Report {
  Report { fault: Fault { place, cause }, shift: Shift { start, hours, is_repair: true } }
}

fn release(place: Place) -> Report {
  Report { fault: Fault { place }, shift: Shift { start: 0, hours: 1, is_repair: false } }
}

test "of two repairs that began together, the one reported first gets the last callout" {
  (first, second) = each((Place.belt, Place.drive), (Place.drive, Place.belt))
  expect decisions([repair(first), repair(second)]) == [:included, :chargeable]
}

test "a colleague's release or later shift holds a crew's place in a tie" {
  colleague = each(release(:belt), repair(:belt, start: 1))
  reports = [colleague, repair(:drive), repair(:belt, hours: 2)]
  expect decisions(reports) == [:included, :chargeable, :included]
  expect swaps_that_change_shares(reports) == []
}

test "a colleague's report never puts a repair before one that began sooner" {
  expect decisions([release(:belt), repair(:belt, start: 2), repair(:drive, start: 1)])
    == [:included, :chargeable, :included]
}

test "colleagues who began together stay in the order that they reported" {
  hours = each(1, 3)
  charges = charges_for([repair(:belt, hours: hours), repair(:belt, hours: 2)], 1)
  expect charges.map(it => it.reason) == [:callout_used, :same_callout]
}

test "the order of two repairs of damage doesn't decide which episode the next visit joins" {
  // The lock fails inside the window of the longer repair alone.
  lock = Report { ..repair(:lock), fault: Fault { place: :lock, failure: :after(3) } }
  (short, long) = (repair(:doors, 0, 2, :misuse), repair(:doors, 0, 3, :misuse))
  expect swaps_that_change_shares([short, long, repair(:motor, hours: 4), lock]) == []
}

// An hour's repair with that reading at its end, whose repeat window only the trips can close.
fn read_at_finish(place: Place, cause: Cause, steps: CounterSteps) -> Report {
  shift = Shift { start: 0, hours: 1, is_repair: true, steps_at_finish: steps }
  Report { fault: Fault { place, cause, window_days: 1 }, shift }
}

// It's inside the window of such a repair just if that ended at one step or more.
fn later_failure(place: Place) -> Report {
  Report { ..repair(place, 2, 2), fault: Fault { place, steps: 2, failure: :after(2) } }
}

test "the order of two repairs of damage doesn't matter if they ended with different readings" {
  (low, high) = (read_at_finish(:doors, :misuse, 0), read_at_finish(:doors, :misuse, 2))
  expect swaps_that_change_shares([low, high, repair(:motor, hours: 4), later_failure(:lock)]) == []
}

test "two colleagues' order doesn't matter if a report that fits just one joins another fault" {
  crew = [read_at_finish(:belt, :wear, 0), read_at_finish(:belt, :wear, 2)]
  others = [repair(:motor, hours: 4), repair(:lock, 1, 3), later_failure(:doors)]
  expect swaps_that_change_shares(crew[..] + others + [repair(:belt, start: 3).counted(1)]) == []
}

test "the reading at the end doesn't decide which colleague uses the callout" {
  crew = [read_at_finish(:belt, :wear, each(0, 2)), read_at_finish(:belt, :wear, 1)]
  expect charges_for(crew, 1).map(it => it.reason) == [:callout_used, :same_callout]
}

fn every_report(places: [Place], starts: [Hour], lengths: [Hours]) -> List<Report> {
  var reports = List<Report>()
  for place in places {
    for cause in [Cause.wear, :misuse] {
      for start in starts {
        for hours in lengths {
          for is_repair in [true, false] {
            reports.push(Report {
              fault: Fault { place, cause },
              shift: Shift { start, hours, is_repair },
            })
          }
        }
      }
    }
  }

  reports
}

test "no swap of colleagues changes any shares, in small histories with two other visits" {
  set_time_limit(120s)
  place = each(Place.belt, Place.doors)
  crew = every_report([place], [0, 1], [1, 2])
  others = every_report([:belt, :lock, :doors], [0, 1], [1])
  for at, a in crew {
    for b in crew[..at].filter(it => it.fault == a.fault) {
      for x in others {
        for y in others {
          orders = [[a, x, y, b], [x, a, y, b], [a, x, b, y]]
          expect orders.filter(reports => not swaps_that_change_shares(reports).is_empty()) == []
        }
      }
    }
  }
}

type Callouts = Int where 1 <= it <= 2
type FaultIndex = Int where 0 <= it < 4

test "no swap of colleagues changes any shares, in drawn histories with several crews" (
  faults: [Fault; 4],
  shifts: [(FaultIndex, Shift); 8],
  callouts: Callouts,
) {
  reports = shifts.map(((index, shift)) => Report { fault: faults[index], shift })
  for size in 3..=reports.size {
    expect swaps_that_change_shares(reports[..size], callouts) == []
  }
}

fn Report.counted(self, steps: CounterSteps) -> Report {
  Report { ..self, fault: Fault { ..@fault, steps } }
}

fn Report.uncovered(self) -> Report {
  Report { ..self, fault: Fault { ..@fault, failure: :last_year } }
}

// The first and the last report are one crew's, and those between aren't.
fn expect_one_callout(reports: [Report], callouts: Int) {
  charges = charges_for(reports, callouts)
  (first, last) = (charges[0], charges[charges.size - 1])
  expect (first.reason, last.reason) == (:callout_used, :same_callout)
  expect last.episode == first.episode
}

test "a report that fits two faults doesn't draw a colleague into the other's episode" {
  (first, colleague) = (repair(:belt, hours: 4), repair(each(Place.belt, Place.motor), start: 3))
  (lock, doors) = (repair(:lock, 1, 3), repair(:doors, 2, 2))
  expect_one_callout([first, lock.uncovered(), doors.uncovered(), colleague], 2)
  expect_one_callout([first, lock, doors, colleague], 1)
}

test "a report with a much higher trip counter doesn't split a crew" {
  (first, colleague) = (repair(:belt, hours: 4), repair(:belt, start: 2))
  other = repair(:belt, 1, 3).counted(2)
  expect_one_callout([first, other, colleague], 1)
  expect_one_callout([first, other.uncovered(), colleague], 2)
}

test "a crew stays in one episode when a second fault that it fits is reported in between" {
  // The lock fails after the window of the first report on the doors has closed.
  lock = Report { ..repair(:lock, 2, 2), fault: Fault { place: :lock, failure: :after(2) } }
  belt = repair(:belt, hours: 4)
  charges = charges_for([belt, repair(:doors), lock, repair(:doors, start: 3)], 2)
  expect charges.map(it => it.episode) == ["0", "0", "2", "0"]
}

test "a report that itself fits two faults is the later one's, and may use that one's callout" {
  charges = charges_for(
    [repair(:belt, hours: 4), repair(:lock, 1, 3).uncovered(), repair(:doors, start: 2)],
    2,
  )
  expect charges.map(it => it.reason) == [:callout_used, :no_contract, :callout_used]
  expect charges.map(it => it.episode) == ["0", "1", "1"]
}

test "work on another system changes no visit's episode, and makes or hides no return" (
  reports: [Report; 8],
) {
  // With a callout for every report, the two systems don't compete for them.
  entries = List.filled_by(reports.size, id => reports[id].entry(id))
  year = samples.contract_from("2026-01-01", reports.size)
  doors = History.of(entries.filter(it => it.diagnosis.component != "drive"), [year])
  expect changes.between(doors, History.of(entries, [year])) == []
}

// A follow-up to one of the first two reports, which begins `wait` hours after that ended. Its
// mechanic may forget to give `follows`.
data Sequel { follows_second: Bool, wait: Hour, hours: Hours, steps: CounterSteps, forgets: Bool }

// Returns none if that report isn't a repair.
fn Sequel.entry(self, id: Int, earlier: [Entry]) -> Entry? {
  var entry = copy earlier[if @follows_second { 1 } else { 0 }]
  edit finding = entry.facts.finding
  if not finding.is_repair { return none }
  finding.started_at = finding.finished_at + 1h * @wait
  finding.finished_at = finding.started_at + 1h * @hours
  finding.trip_counter = 600 * @steps
  if not @forgets { entry.follows = entry.id }
  entry.id = "{id}"
  entry
}

test "no swap of colleagues changes any shares, in drawn histories with follow-ups" (
  faults: [Fault; 4],
  shifts: [(FaultIndex, Shift); 5],
  sequels: [Sequel; 6],
  callouts: Callouts,
) {
  var entries = List.filled_by(
    shifts.size,
    id => Report { fault: faults[shifts[id].0], shift: shifts[id].1 }.entry(id),
  )
  for sequel in sequels {
    entries.push(sequel.entry(entries.size, entries) else continue)
  }

  year = samples.contract_from("2026-01-01", callouts)
  expected = History.of(entries, [year])
  for second in 0..entries.size {
    for first in 0..second {
      (a, b) = (entries[first], entries[second])
      if crew_of(a) != crew_of(b) or a.facts.finding.window != b.facts.finding.window { continue }
      var swapped = copy entries
      swapped.swap(first, second)
      changed = changes.between(expected, History.of(swapped, [year]))
      expect changed.filter(it => it.after?.shares != it.before.shares) == []
    }
  }
}
