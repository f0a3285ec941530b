// What has become of the work that a report left. That's worked out from the rows, like a charge.
import error
import ./access { Viewer }
import ./standing
import ./state { State }
import ./visit { Visit }
import ./work { Work }

pub type Status = open | done | cancelled

// The work of the report `other`, if that's standing and follows the visit `id`.
spec fn work_following(state: State, viewer: Viewer, id: Text, other: Text) -> Work? {
  follower = try standing.stored_report(state, viewer, other)
  if follower.follows?.visit == some(id) { follower.work } else { none }
}

// Returns none if the report announced no follow-up.
pub fn status(state: State, viewer: Viewer, id: Str, reported: Visit) -> Status? {
  claim (result is none) == (reported.work_left is none)
  claim if result is some(:open | :done) {
    (result is some(:done))
      == any other: Text { work_following(state, viewer, id, other) is not none }
  }

  if reported.work_left is none { return none }
  if state.corrections.count_by(it => it.cancelled, (viewer.elevator(), id)) > 0 {
    return :cancelled
  }

  if has_follower(state, viewer, id, _ => true) { :done } else { :open }
}

// Fails unless `new` may be reported as the follow-up of that visit, which has to be standing.
pub fn check_may_follow(state: State, viewer: Viewer, id: Str, new: Work) {
  spec is_announced = standing.stored_report(state, viewer, id) is some(announcer)
    and announcer.work_left is not none
    and announcer.work.finished_at <= new.started_at
  spec is_first = every other: Text { work_following(state, viewer, id, other) is none }
  spec is_colleague = any other: Text {
    work_following(state, viewer, id, other) is some(done)
      and done.started_at < new.finished_at
      and new.started_at < done.finished_at
  }

  spec cancellations = state.corrections.rows_with(it => it.cancelled, (viewer.elevator(), id))
  claim succeeds == (is_announced and (is_first or is_colleague) and cancellations.size() == 0)

  followed = standing.find(state, viewer, id)?.reported else panic("the caller has found the visit")
  error.check(
    followed.work.finished_at <= new.started_at,
    "a follow-up starts no earlier than the end of the visit that it follows",
    code: "bad_times",
  )

  may_follow = match status(state, viewer, id, followed) {
    some(:open) => true
    some(:done) => has_follower(state, viewer, id, other => other.overlaps(new))
    some(:cancelled) | none => false
  }

  if not may_follow { fail not_open() }
}

pub fn not_open() -> error.Error {
  error.conflict("that visit has no open follow-up", code: "no_follow_up")
}

// Returns whether a report, not withdrawn, follows that visit with work that `matches`.
fn has_follower(state: State, viewer: Viewer, id: Str, matches: fn(Work) -> Bool) -> Bool {
  claim result == any other: Text {
    work_following(state, viewer, id, other) is some(done) and matches(done)
  }

  for row in state.visits.all_with_key(it => it.followed, (viewer.elevator(), id)) {
    invariant every other: Text {
      if work_following(state, viewer, id, other) is some(done) and matches(done) {
        _rest.rows_left().get((viewer.elevator(), other)) is not none
      }
    }

    follower = viewer.open(row.value())
    prove row.key().0 == viewer.elevator()
    prove viewer.sees(state.visits.row((viewer.elevator(), row.key().1))) == some(follower)
    prove follower.follows?.visit == some(id)
    prove work_following(state, viewer, id, row.key().1)
      == if standing.stored_diagnosis(state, viewer, row.key().1) is none {
        none
      } else {
        some(follower.work)
      }

    if matches(follower.work) and not standing.is_withdrawn(state, viewer, row.key().1, follower) {
      return true
    }
  }

  false
}
