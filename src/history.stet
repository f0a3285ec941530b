// Reads one elevator's visits and contracts, and settles them.
import json { Json }
import time { Date }
import ./access { Viewer }
import ./charges { Decision, Reason, Shares }
import ./contract { Contract }
import ./episodes { Finding }
import ./german_time
import ./settlement { Facts, Settlement }
import ./state { State }
import ./visit { Diagnosis, Visit }

pub data Entry { id: Text, mechanic: Text, diagnosis: Diagnosis, facts: Facts }

// The entries are in the order that the visits began, and each has the settlement at its position.
pub type History {
  pub readonly entries: List<Entry>,
  pub readonly contracts: List<Contract>,
  settlements: List<Settlement>,
}

// An episode is known by the id of its first visit.
pub data Charge { episode: Text, decision: Decision, reason: Reason, shares: Shares }

// `after` is none if the visit's report was withdrawn.
pub data ChargeChange { visit: Text, before: Charge, after: Charge? }
pub ChargeChange is Json { writes_null = true }

// Withdrawn reports are left out.
pub fn load(state: State, viewer: Viewer) -> History {
  var entries = List<Entry>(), contracts = List<Contract>()
  for row in state.visits.all().under(viewer.elevator()) {
    reported = viewer.open(row.value())
    diagnosis = current_diagnosis(state, viewer, row.key().1, reported) else continue
    entries.push(entry_for(state, row.key().1, reported, diagnosis))
  }

  // The sort is stable, so visits that began together stay in the order that they were reported.
  entries.sort_by(entry => entry.facts.finding.started_at)
  for row in state.contracts.all().under(viewer.elevator()) {
    contracts.push(viewer.open(row.value()))
  }

  settlements = settlement.settle(entries.map(entry => entry.facts), contracts)
  History { entries, contracts, settlements }
}

// Returns none if the report was withdrawn.
pub fn current_diagnosis(state: State, viewer: Viewer, id: Str, reported: Visit) -> Diagnosis? {
  stored = state.amendments.get((viewer.elevator(), id)) else return reported.diagnosis
  viewer.open(stored).diagnosis
}

fn entry_for(state: State, id: Str, reported: Visit, diagnosis: Diagnosis) -> Entry {
  component = state.components.get(diagnosis.component) else panic("components are never removed")
  finding = Finding {
    failed_at: reported.failed_at,
    started_at: reported.work.started_at,
    finished_at: reported.work.finished_at,
    trip_counter: reported.trip_counter,
    component: component.lineage,
    cause: diagnosis.cause,
    is_repair: reported.work.job is not :release,
    window: reported.repeat_window,
  }

  facts = Facts { finding, failed_on: german_time.date_of(reported.failed_at), cost: reported.cost }
  Entry { id, mechanic: reported.mechanic, diagnosis, facts }
}

pub fn History.position(self, id: Str) -> Size? { @entries.find_where(entry => entry.id == id) }

pub fn History.charge(self, position: Size) -> Charge {
  Settlement { episode, reason, shares, .. } = @settlements[position]
  Charge { episode: @entries[episode].id, decision: reason.decision, reason, shares }
}

// Lists the visits of `earlier` whose charges are different now.
pub fn History.changes_since(self, earlier: History) -> List<ChargeChange> {
  var current = Map<Text, Charge>(), changes = List<ChargeChange>()
  for position, entry in @entries { current[entry.id] = @charge(position) }
  for position, entry in earlier.entries {
    before = earlier.charge(position)
    after = current.get(entry.id)
    if after != before {
      changes.push(ChargeChange { visit: entry.id, before, after })
    }
  }

  changes
}

// Returns a position in `contracts`.
pub fn History.year_on(self, day: Date) -> Size? { @contracts.find_where(it => it.covers(day)) }

pub fn History.callouts_used(self, year: Size) -> Size {
  settlement.callouts_used(@settlements, year)
}
