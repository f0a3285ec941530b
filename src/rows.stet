// Reads what one elevator's charges are worked out from: its standing reports and its contracts.
import time { Date }
import ./access { Viewer }
import ./contract { Contract }
import ./diagnosis { Diagnosis }
import ./finding { Finding }
import ./german_time
import ./settlement { Facts }
import ./standing
import ./state { State }
import ./visit { Visit }

// A standing report, as last corrected. `follows` is an id. Its position isn't known until the
// entries are sorted, so `facts` has none.
pub data Entry { id: Text, diagnosis: Diagnosis, facts: Facts, follows: Text? = none }

pub spec fn ids_differ(entries: [Entry]) -> Bool {
  every j in 0..entries.size {
    every i in 0..j { entries[i].id != entries[j].id }
  }
}

// The entry has what's stored under its id, for the viewer's elevator.
spec fn is_as_stored(state: State, viewer: Viewer, entry: Entry) -> Bool {
  opaque
  reported = viewer.sees(state.visits.row((viewer.elevator(), entry.id))) else return false
  finding = entry.facts.finding
  standing.stored_diagnosis(state, viewer, entry.id) == some(entry.diagnosis)
    and state.components.row(entry.diagnosis.component)?.lineage == some(finding.component)
    and finding.cause == entry.diagnosis.cause
    and finding.failed_at == reported.failed_at
    and finding.started_at == reported.work.started_at
    and finding.finished_at == reported.work.finished_at
    and finding.trip_counter == reported.trip_counter
    and finding.trip_counter_at_finish == reported.trip_counter_at_finish
    and finding.is_repair == (reported.work.kind is :repair | :release_then_repair(_))
    and finding.window == reported.repeat_window
    and entry.facts.failed_on == german_time.date_of(reported.failed_at)
    and entry.facts.cost == reported.cost
    and entry.follows == reported.follows?.visit
}

// They have each of the elevator's reports once, unless it was withdrawn, and nothing else.
pub spec fn are_stored_entries(state: State, viewer: Viewer, entries: [Entry]) -> Bool {
  (every entry in entries { is_as_stored(state, viewer, entry) }) and every id: Text {
    entries.count(entry => entry.id == id)
      == if standing.stored_diagnosis(state, viewer, id) is none { 0 } else { 1 }
  }
}

spec fn stored_contract(state: State, viewer: Viewer, starts_on: Date) -> Contract? {
  viewer.sees(state.contracts.row((viewer.elevator(), starts_on)))
}

pub spec fn are_stored_contracts(state: State, viewer: Viewer, contracts: [Contract]) -> Bool {
  opaque
  (every year in contracts {
    any day: Date { stored_contract(state, viewer, day) == some(year) }
  })
    and every day: Date {
      if stored_contract(state, viewer, day) is some(year) { contracts.has(year) }
    }
}

// They're in the order that they were reported.
pub fn read_entries(state: State, viewer: Viewer) -> List<Entry> {
  claim are_stored_entries(state, viewer, result) and ids_differ(result)

  var entries = List<Entry>()
  for row in state.visits.all().under(viewer.elevator()) {
    invariant ids_differ(entries)
    invariant every entry in entries { is_as_stored(state, viewer, entry) }
    invariant every id: Text {
      entries.count(entry => entry.id == id)
        == if standing.stored_diagnosis(state, viewer, id) is none
            or _rest.rows_left().get((viewer.elevator(), id)) is not none {
              0
            } else {
              1
            }
    }

    reported = viewer.open(row.value())
    prove row.key().0 == viewer.elevator()
    prove viewer.sees(state.visits.row((viewer.elevator(), row.key().1))) == some(reported)
    diagnosis = standing.current_diagnosis(state, viewer, row.key().1, reported) else continue
    prove entries.count(entry => entry.id == row.key().1) == 0
    prove every entry in entries { entry.id != row.key().1 }
    entries.push(entry_for(state, row.key().1, reported, diagnosis))
    prove is_as_stored(state, viewer, entries[entries.size - 1])
  }

  entries
}

pub fn read_contracts(state: State, viewer: Viewer) -> List<Contract> {
  claim are_stored_contracts(state, viewer, result)

  var contracts = List<Contract>()
  for row in state.contracts.all().under(viewer.elevator()) {
    invariant every day: Date {
      if stored_contract(state, viewer, day) is some(year) {
        contracts.has(year) or _rest.rows_left().get((viewer.elevator(), day)) is not none
      }
    }

    contracts.push(viewer.open(row.value()))
    prove stored_contract(state, viewer, row.key().1) == some(contracts[contracts.size - 1])
  }

  contracts
}

// The entry that a withdrawn report last had.
pub fn withdrawn_entry(state: State, viewer: Viewer, id: Str) -> Entry? {
  stored = try state.visits.get((viewer.elevator(), id))
  for row in state.corrections.all().under(viewer.elevator()).reversed() {
    latest = viewer.open(row.value())
    if latest.visit == id {
      return entry_for(state, id, viewer.open(stored), latest.before)
    }
  }

  panic("each withdrawal is recorded as a correction")
}

fn entry_for(state: State, id: Str, reported: Visit, diagnosis: Diagnosis) -> Entry {
  component = state.components.get(diagnosis.component) else panic("components are never removed")
  finding = Finding {
    failed_at: reported.failed_at,
    started_at: reported.work.started_at,
    finished_at: reported.work.finished_at,
    trip_counter: reported.trip_counter,
    trip_counter_at_finish: reported.trip_counter_at_finish,
    component: component.lineage,
    cause: diagnosis.cause,
    is_repair: reported.work.kind.has_repair(),
    window: reported.repeat_window,
  }

  facts = Facts { finding, failed_on: german_time.date_of(reported.failed_at), cost: reported.cost }
  Entry { id, diagnosis, facts, follows: reported.follows?.visit }
}

pub proof fn charges_ignore_order_numbers(
  state: State,
  id: Text,
  reported: Visit,
  diagnosis: Diagnosis,
) {
  claim entry_for(state, id, reported, diagnosis)
    == entry_for(state, id, Visit { ..reported, order_number: none }, diagnosis)
}
