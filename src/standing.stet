// What corrections have made of a stored report. It's standing unless it was withdrawn.
import ./access { Viewer }
import ./diagnosis { Diagnosis }
import ./state { State }
import ./visit { Visit }

// `reported` is as the mechanic sent it, and `diagnosis` is as last corrected.
pub data Standing { reported: Visit, diagnosis: Diagnosis }

// Returns none if the elevator has no such report, or if it was withdrawn.
pub fn find(state: State, viewer: Viewer, id: Str) -> Standing? {
  stored = try state.visits.get((viewer.elevator(), id))
  diagnosis = try current_diagnosis(state, viewer, id, viewer.open(stored))
  Standing { reported: viewer.open(stored), diagnosis }
}

pub fn is_withdrawn(state: State, viewer: Viewer, id: Str, reported: Visit) -> Bool {
  current_diagnosis(state, viewer, id, reported) is none
}

// Returns none if the report was withdrawn, which is the only way that a follow-up is amended.
pub fn current_diagnosis(state: State, viewer: Viewer, id: Str, reported: Visit) -> Diagnosis? {
  if state.amendments.get((viewer.elevator(), id)) is some(own) {
    return viewer.open(own).diagnosis
  }

  follows = reported.follows else return reported.diagnosis
  stored = state.amendments.get((viewer.elevator(), follows.first)) else return reported.diagnosis
  viewer.open(stored).diagnosis
}

// The diagnosis of a stored report, as last corrected. It's none if the report was withdrawn. A
// follow-up is corrected with the first report of its chain.
pub spec fn stored_diagnosis(state: State, viewer: Viewer, id: Text) -> Diagnosis? {
  reported = try viewer.sees(state.visits.row((viewer.elevator(), id)))
  first = reported.follows?.first else id
  amendment = viewer.sees(state.amendments.row((viewer.elevator(), id)))
    else viewer.sees(state.amendments.row((viewer.elevator(), first)))
  if amendment is some(latest) { latest.diagnosis } else { reported.diagnosis }
}

// The elevator's stored report with that id, unless it was withdrawn.
pub spec fn stored_report(state: State, viewer: Viewer, id: Text) -> Visit? {
  if stored_diagnosis(state, viewer, id) is none { return none }
  viewer.sees(state.visits.row((viewer.elevator(), id)))
}
