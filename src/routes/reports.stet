// The route by which a mechanic reports a visit.
import error
import json { Json }
import server/http { Created, Reply, Request, Response }
import server/private_rows { Private }
import server/verbs { Verbs }
import /src/access { Mechanic, Viewer }
import /src/charges { Reason }
import /src/diagnosis { Diagnosis }
import /src/follow_up
import /src/german_time
import /src/history
import /src/names { Code, Name, Remarks }
import /src/repeat_window { Trips }
import /src/state { State, database }
import /src/visit { Follows, Visit }
import /src/work { VisitKind, Parts, Work, longest_visit }
import ./visits

// How far the clock of a mechanic's device may be ahead of the server's.
const clock_tolerance = 5m

// How long before its visit a failure may be. That's under a year, to catch a mistyped one.
const oldest_failure = 24h * 300

pub fn add_routes(edit router: http.Router<Text>) {
  router.write("POST /elevators/:elevator/visits", add)
}

data Report is Json {
  failed_at: Moment?,
  started_at: Moment,
  finished_at: Moment,
  trip_counter: Trips,
  trip_counter_at_finish: Trips?,
  symptoms: Remarks,
  diagnosis: Diagnosis?,
  parts: Parts = [],
  passenger_freed_at: Moment?,
  release_only: Bool = false,
  work_left: Remarks?,
  follows: Text?,
  order_number: Name?,
}

// A report describes its fault, or else names the visit that it has the fault from.
type Subject = call(Fault) | follow_up(id: Text)
data Fault { failed_at: Moment, diagnosis: Diagnosis, follows: Follows? = none }

fn add(mechanic: Mechanic, request: Request, elevator: Code, report: Report) -> Response {
  subject = report.checked_subject()
  database.write(request, mechanic.caller, (state, tx) => {
    viewer = access.viewer_for(state, mechanic.caller, elevator)
    fault = match subject {
      :call(described) => described
      :follow_up(followed) => fault_left_by(state, viewer, followed)
    }

    done = report.checked_work(tx.now)
    if subject is :follow_up(followed) { follow_up.check_may_follow(state, viewer, followed, done) }
    state.check_diagnosis(fault.diagnosis)
    tariff = state.tariff_on(german_time.date_of(done.started_at))
      else fail error.conflict("no tariff had started by that day", code: "no_tariff")

    // A report that's sent twice would otherwise be billed twice.
    if is_already_reported(state, viewer, tx.user_id, done) {
      fail error.conflict("you've already reported some of that time", code: "already_reported")
    }

    id = tx.new_id()
    row = Visit {
      mechanic: tx.user_id,
      failed_at: fault.failed_at,
      trip_counter: report.trip_counter,
      trip_counter_at_finish: report.trip_counter_at_finish,
      symptoms: report.symptoms,
      diagnosis: fault.diagnosis,
      work: done,
      cost: done.cost(tariff.rates),
      repeat_window: tariff.repeat_window,
      work_left: report.work_left,
      follows: fault.follows,
      order_number: report.order_number,
    }

    // The visit's reason is known only once it's among the rows. A refusal undoes the whole change.
    state.visits.insert((elevator, id), Private(elevator, row))
    settled = history.load(state, viewer)
    position = settled.position(id) else panic("the visit was just added")
    check_order_number(state, viewer, row, settled.charge(position).reason)
    Created(visits.view(state, viewer, settled, position)).respond()
  })
}

fn check_order_number(state: State, viewer: Viewer, new: Visit, reason: Reason) {
  spec is_needed = viewer.sees(state.elevators.row(viewer.elevator()))?.needs_order == some(true)
    and reason is :no_callouts_left
  claim if new.work.kind is :repair { fails == (is_needed and new.order_number is none) }

  // Freeing a passenger is never refused for lack of callouts, even if a repair came after it.
  claim if new.work.kind.freed_at() is not none { succeeds }

  if new.work.kind is not :repair { return }

  stored = state.elevators.get(viewer.elevator()) else panic("a viewer's elevator exists")
  if viewer.open(stored).needs_order and reason is :no_callouts_left and new.order_number is none {
    fail error.conflict("this repair needs an order_number", code: "order_needed")
  }
}

fn fault_left_by(state: State, viewer: Viewer, id: Str) -> Fault {
  followed = follow_up.standing_report(state, viewer, id)
    else fail error.bad_request("follows isn't a visit to this elevator", code: "bad_follow_up")
  follows = Follows { visit: id, first: followed.follows?.first else id }
  Fault { failed_at: followed.failed_at, diagnosis: followed.diagnosis, follows }
}

// Returns whether the mechanic has a report, not withdrawn, for some of the time of `new`.
fn is_already_reported(state: State, viewer: Viewer, mechanic: Str, new: Work) -> Bool {
  for row in state.visits.all().under(viewer.elevator()) {
    reported = viewer.open(row.value())
    if not reported.work.overlaps(new) or reported.mechanic != mechanic { continue }
    if history.current_diagnosis(state, viewer, row.key().1, reported) is not none { return true }
  }

  false
}

fn Report.checked_subject(self) -> Subject {
  if @follows is some(id) {
    error.check(
      @failed_at is none
        and @diagnosis is none
        and @passenger_freed_at is none
        and not @release_only,
      "a follow-up has no failed_at, diagnosis or release",
      code: "bad_follow_up",
    )
    return :follow_up(id)
  }

  failed_at = error.check_field("failed_at", @failed_at, "is needed")
  diagnosis = error.check_field("diagnosis", @diagnosis, "is needed")
  error.check(
    @work_left is none or not @release_only,
    "only a repair can leave work",
    code: "bad_follow_up",
  )
  :call(Fault { failed_at, diagnosis })
}

fn Report.checked_work(self, now: Moment) -> Work {
  spec day = 86_400 * 1_000_000
  spec has_good_failure = if @failed_at is some(failed) {
    0 <= @started_at.micros() - failed.micros() <= 300 * day
  } else {
    true
  }

  spec has_good_times = has_good_failure
    and 0 < @finished_at.micros() - @started_at.micros() <= 7 * day
    and @finished_at <= now + 5m
  claim if succeeds { has_good_times }
  claim if has_good_times and @passenger_freed_at is none and not @release_only { succeeds }
  claim if succeeds { result.kind.freed_at() == @passenger_freed_at }

  // Whenever the failure really was, it's refused if it's dated a year too early.
  claim every real: Moment {
    if real <= @started_at
        and @failed_at is some(dated)
        and dated.micros() <= real.micros() - 364 * day {
      fails
    }
  }

  // A follow-up gives no failure, so it has no limit on the wait.
  failed_at = @failed_at else @started_at
  error.check(
    failed_at <= @started_at and @started_at < @finished_at,
    "a visit starts no earlier than the failure, and finishes after it starts",
    code: "bad_times",
  )
  error.check(@finished_at <= now + clock_tolerance, "the visit hasn't finished", code: "bad_times")
  error.check(
    @finished_at - @started_at <= longest_visit,
    "a visit lasts a week at most",
    code: "bad_times",
  )
  error.check(
    @started_at - failed_at <= oldest_failure,
    "a failure is at most 300 days before its visit starts",
    code: "bad_times",
  )

  Work { started_at: @started_at, finished_at: @finished_at, kind: @checked_kind(), parts: @parts }
}

fn Report.checked_kind(self) -> VisitKind {
  freed_at = @passenger_freed_at else {
    error.check(not @release_only, "a release needs passenger_freed_at", code: "bad_release")
    return :repair
  }

  error.check(
    @started_at <= freed_at and freed_at <= @finished_at,
    "a passenger is freed during the visit",
    code: "bad_release",
  )

  if not @release_only { return :release_then_repair(freed_at) }
  error.check(@parts.is_empty(), "a visit that fits parts is a repair", code: "bad_release")
  :release_alone(freed_at)
}
