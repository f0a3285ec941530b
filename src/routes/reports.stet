// The route by which a mechanic reports a visit.
import error
import json { Json }
import server/http { Created, Reply, Request, Response }
import server/private_rows { Private }
import server/verbs { Verbs }
import /src/access { Mechanic, Viewer }
import /src/charges { Reason }
import /src/diagnosis { Diagnosis }
import /src/follow_up
import /src/german_time
import /src/history
import /src/names { Code, Name, Remarks }
import /src/repeat_window { Trips }
import /src/standing
import /src/state { State, database }
import /src/tariff { Tariff }
import /src/visit { Follows, Visit }
import /src/work { Parts, VisitKind, Work, longest_visit }
import ./visits { VisitView }

// How far the clock of a mechanic's device may be ahead of the server's.
const clock_tolerance = 5m

// How long before its visit a failure may be. That's under a year, to catch a mistyped one.
const oldest_failure = 24h * 300

pub fn add_routes(edit router: http.Router<Text>) {
  router.write("POST /elevators/:elevator/visits", add)
}

data Report is Json {
  failed_at: Moment?,
  started_at: Moment,
  finished_at: Moment,
  trip_counter: Trips,
  trip_counter_at_finish: Trips?,
  symptoms: Remarks,
  diagnosis: Diagnosis?,
  parts: Parts = [],
  passenger_freed_at: Moment?,
  release_only: Bool = false,
  work_left: Remarks?,
  follows: Text?,
  order_number: Name?,
}

// A report describes its fault, or else names the visit that it has the fault from.
type Subject = call(Fault) | follow_up(id: Text)
data Fault { failed_at: Moment, diagnosis: Diagnosis, follows: Follows? = none }

// A report gets the first refusal that it meets here. The quota's comes last, from `State.rules`.
fn add(mechanic: Mechanic, request: Request, elevator: Code, report: Report) -> Response {
  subject = report.checked_subject()
  database.write(request, mechanic.caller, (state, tx) => {
    viewer = access.viewer_for(state, mechanic.caller, elevator)
    (fault, done) = match subject {
      :call(described) => checked_call(state, report, described, tx.now)
      :follow_up(followed) => checked_follow_up(state, viewer, report, followed, tx.now)
    }

    tariff = checked_tariff(state, done)
    check_not_reported(state, viewer, tx.user_id, done)
    row = report.priced(tx.user_id, fault, done, tariff)

    // The visit's reason is known only once it's among the rows. A refusal undoes the whole change.
    saved = save(edit state, viewer, tx.new_id(), row)
    check_order_number(state, viewer, row, saved.charge.reason)
    Created(saved).respond()
  })
}

fn checked_call(state: State, report: Report, fault: Fault, now: Moment) -> (Fault, Work) {
  done = report.checked_work(now)
  state.check_diagnosis(fault.diagnosis)
  (fault, done)
}

fn checked_follow_up(
  state: State,
  viewer: Viewer,
  report: Report,
  id: Str,
  now: Moment,
) -> (Fault, Work) {
  followed = standing.find(state, viewer, id)?.reported
    else fail error.bad_request("follows isn't a visit to this elevator", code: "bad_follow_up")
  done = report.checked_work(now)
  follow_up.check_may_follow(state, viewer, id, done)
  follows = Follows { visit: id, first: followed.follows?.first else id }
  (Fault { failed_at: followed.failed_at, diagnosis: followed.diagnosis, follows }, done)
}

fn checked_tariff(state: State, done: Work) -> Tariff {
  state.tariff_on(german_time.date_of(done.started_at))
    else fail error.conflict("no tariff had started by that day", code: "no_tariff")
}

// A report that's sent twice would otherwise be billed twice.
fn check_not_reported(state: State, viewer: Viewer, mechanic: Str, new: Work) {
  for row in state.visits.all().under(viewer.elevator()) {
    reported = viewer.open(row.value())
    if not reported.work.overlaps(new) or reported.mechanic != mechanic { continue }
    if standing.is_withdrawn(state, viewer, row.key().1, reported) { continue }
    fail error.conflict("you've already reported some of that time", code: "already_reported")
  }
}

fn Report.priced(self, mechanic: Str, take fault: Fault, take done: Work, tariff: Tariff) -> Visit {
  Visit {
    mechanic,
    failed_at: fault.failed_at,
    trip_counter: @trip_counter,
    trip_counter_at_finish: @trip_counter_at_finish,
    symptoms: @symptoms,
    diagnosis: fault.diagnosis,
    cost: done.cost(tariff.rates),
    work: done,
    repeat_window: tariff.repeat_window,
    work_left: @work_left,
    follows: fault.follows,
    order_number: @order_number,
  }
}

// Returns the visit as a read now shows it, with its charge.
fn save(edit state: State, viewer: Viewer, id: Str, row: Visit) -> VisitView {
  elevator = viewer.elevator()
  state.visits.insert((elevator, id), Private(elevator, row))
  settled = history.load(state, viewer)
  position = settled.position(id) else panic("the visit was just added")
  visits.view(state, viewer, settled, position)
}

fn check_order_number(state: State, viewer: Viewer, new: Visit, reason: Reason) {
  spec is_needed = viewer.sees(state.elevators.row(viewer.elevator()))?.needs_order == some(true)
    and reason is :no_callouts_left
  claim if new.work.kind is :repair { fails == (is_needed and new.order_number is none) }

  // Freeing a passenger is never refused for lack of callouts, even if a repair came after it.
  claim if new.work.kind.freed_at() is not none { succeeds }

  if new.work.kind is not :repair { return }

  stored = state.elevators.get(viewer.elevator()) else panic("a viewer's elevator exists")
  if viewer.open(stored).needs_order and reason is :no_callouts_left and new.order_number is none {
    fail error.conflict("this repair needs an order_number", code: "order_needed")
  }
}

fn Report.checked_subject(self) -> Subject {
  if @follows is some(id) {
    error.check(
      @failed_at is none
        and @diagnosis is none
        and @passenger_freed_at is none
        and not @release_only,
      "a follow-up has no failed_at, diagnosis or release",
      code: "bad_follow_up",
    )
    return :follow_up(id)
  }

  failed_at = error.check_field("failed_at", @failed_at, "is needed")
  diagnosis = error.check_field("diagnosis", @diagnosis, "is needed")
  error.check(
    @work_left is none or not @release_only,
    "only a repair can leave work",
    code: "bad_follow_up",
  )
  :call(Fault { failed_at, diagnosis })
}

fn Report.checked_work(self, now: Moment) -> Work {
  spec day = 86_400 * 1_000_000
  spec has_good_failure = if @failed_at is some(failed) {
    0 <= @started_at.micros() - failed.micros() <= 300 * day
  } else {
    true
  }

  spec has_good_times = has_good_failure
    and 0 < @finished_at.micros() - @started_at.micros() <= 7 * day
    and @finished_at <= now + 5m
  claim if succeeds { has_good_times }
  claim if has_good_times and @passenger_freed_at is none and not @release_only { succeeds }
  claim if succeeds { result.kind.freed_at() == @passenger_freed_at }

  // Whenever the failure really was, it's refused if it's dated a year too early.
  claim every real: Moment {
    if real <= @started_at
        and @failed_at is some(dated)
        and dated.micros() <= real.micros() - 364 * day {
      fails
    }
  }

  // A follow-up gives no failure, so it has no limit on the wait.
  is_before_failure = @failed_at is some(failed_at) and @started_at < failed_at
  is_too_late = @failed_at is some(failed_at) and @started_at - failed_at > oldest_failure
  error.check(
    not is_before_failure and @started_at < @finished_at,
    "a visit starts no earlier than the failure, and finishes after it starts",
    code: "bad_times",
  )
  error.check(@finished_at <= now + clock_tolerance, "the visit hasn't finished", code: "bad_times")
  error.check(
    @finished_at - @started_at <= longest_visit,
    "a visit lasts a week at most",
    code: "bad_times",
  )
  error.check(
    not is_too_late,
    "a failure is at most 300 days before its visit starts",
    code: "bad_times",
  )

  Work { started_at: @started_at, finished_at: @finished_at, kind: @checked_kind(), parts: @parts }
}

fn Report.checked_kind(self) -> VisitKind {
  freed_at = @passenger_freed_at else {
    error.check(not @release_only, "a release needs passenger_freed_at", code: "bad_release")
    return :repair
  }

  error.check(
    @started_at <= freed_at and freed_at <= @finished_at,
    "a passenger is freed during the visit",
    code: "bad_release",
  )

  if not @release_only { return :release_then_repair(freed_at) }
  error.check(@parts.is_empty(), "a visit that fits parts is a repair", code: "bad_release")
  :release_alone(freed_at)
}
