// Reads one elevator's visits and contracts, and settles them.
import json { Json }
import time { Date }
import ./access { Viewer }
import ./charges { Decision, Reason, Shares }
import ./contract { Contract }
import ./diagnosis { Diagnosis }
import ./finding { Finding, are_in_order }
import ./german_time
import ./repeat_window { Trips }
import ./settlement { Facts, Settlement }
import ./standing
import ./state { State }
import ./visit { Visit }

// `follows` is an id. Its position isn't known until the entries are sorted, so `facts` has none.
pub data Entry {
  id: Text,
  mechanic: Text,
  diagnosis: Diagnosis,
  facts: Facts,
  follows: Text? = none,
}

// What the reports of colleagues have in common.
data Crew { diagnosis: Diagnosis, failed_at: Moment, trip_counter: Trips }

fn Entry.crew(self) -> Crew {
  Finding { failed_at, trip_counter, .. } = @facts.finding
  Crew { diagnosis: @diagnosis, failed_at, trip_counter }
}

// Of visits that began together, the one reported first comes first. But colleagues all have the
// place of the first of them to report, so that it doesn't matter which of them that was.
fn crew_places(as_reported: [Entry]) -> Map<Crew, Size> {
  var places = Map<Crew, Size>()
  for place, entry in as_reported { _ = places.get_or_insert(entry.crew(), place) }
  places
}

// A history is sorted by this. Entries of equal rank stay in the order that they were reported.
fn Entry.rank(self, places: Map<Crew, Size>) -> (Moment, Size, Moment, Trips) {
  // Each of a crew's repairs of damage has its own episode, and a later visit joins the last that
  // it fits. So those go in the order that their repeat windows close, by time and then by trips.
  Finding { started_at, finished_at, cause, .. } = @facts.finding
  place = places[@crew()]
  if not cause.is_damage { return (started_at, place, started_at, 0) }
  (started_at, place, finished_at, @facts.finding.last_reading())
}

spec fn ids_differ(entries: [Entry]) -> Bool {
  every j in 0..entries.size {
    every i in 0..j { entries[i].id != entries[j].id }
  }
}

// They're that entry's facts, and lead to the earlier entry that it follows, if it follows one.
spec fn is_linked(entries: [Entry], at: Int, facts: Facts) -> Bool {
  (own, position) = (entries[at].facts, facts.finding.follows)
  facts == Facts { ..own, finding: Finding { ..own.finding, follows: position } }
    and match position {
      some(i) => i < at and entries[at].follows == some(entries[i].id)
      none => entries[at].follows is none
    }
}

// Returns the entries' facts, where each follow-up has the position of the visit that it follows.
fn linked_facts(entries: [Entry]) -> List<Facts> {
  claim result.size == entries.size
  claim every at in 0..entries.size { is_linked(entries, at, result[at]) }

  List.filled_by(entries.size, at => {
    var facts = copy entries[at].facts
    facts.finding.follows = entries[at].follows.map(id => {
      entries[..at].find_last_where(entry => entry.id == id)
        else panic("a visit isn't withdrawn before its follow-up, and began sooner")
    })

    facts
  })
}

// Each entry has the settlement at its position.
pub type History {
  pub readonly entries: List<Entry>,
  pub readonly contracts: List<Contract>,
  settlements: List<Settlement>,
}
  claim ids_differ(@entries)
  claim are_in_order(@entries.map(entry => entry.facts).map(visit => visit.finding))
  claim @settlements == settlement.settle(linked_facts(@entries), @contracts)

// An episode is known by the id of its first visit.
pub data Charge { episode: Text, decision: Decision, reason: Reason, shares: Shares }

// `after` is none if the visit's report was withdrawn.
pub data ChargeChange { visit: Text, before: Charge, after: Charge? }
pub ChargeChange is Json { writes_null = true }

// The entry has what's stored under its id, for the viewer's elevator.
spec fn is_as_stored(state: State, viewer: Viewer, entry: Entry) -> Bool {
  opaque
  reported = viewer.sees(state.visits.row((viewer.elevator(), entry.id))) else return false
  finding = entry.facts.finding
  standing.stored_diagnosis(state, viewer, entry.id) == some(entry.diagnosis)
    and state.components.row(entry.diagnosis.component)?.lineage == some(finding.component)
    and finding.cause == entry.diagnosis.cause
    and finding.failed_at == reported.failed_at
    and finding.started_at == reported.work.started_at
    and finding.finished_at == reported.work.finished_at
    and finding.trip_counter == reported.trip_counter
    and finding.trip_counter_at_finish == reported.trip_counter_at_finish
    and finding.is_repair == (reported.work.kind is :repair | :release_then_repair(_))
    and finding.window == reported.repeat_window
    and entry.facts.failed_on == german_time.date_of(reported.failed_at)
    and entry.facts.cost == reported.cost
    and entry.follows == reported.follows?.visit
}

// They have each of the elevator's reports once, unless it was withdrawn, and nothing else.
spec fn are_stored_entries(state: State, viewer: Viewer, entries: [Entry]) -> Bool {
  (every entry in entries { is_as_stored(state, viewer, entry) }) and every id: Text {
    entries.count(entry => entry.id == id)
      == if standing.stored_diagnosis(state, viewer, id) is none { 0 } else { 1 }
  }
}

spec fn stored_contract(state: State, viewer: Viewer, starts_on: Date) -> Contract? {
  viewer.sees(state.contracts.row((viewer.elevator(), starts_on)))
}

spec fn are_stored_contracts(state: State, viewer: Viewer, contracts: [Contract]) -> Bool {
  opaque
  (every year in contracts {
    any day: Date { stored_contract(state, viewer, day) == some(year) }
  })
    and every day: Date {
      if stored_contract(state, viewer, day) is some(year) { contracts.has(year) }
    }
}

pub fn load(state: State, viewer: Viewer) -> History {
  claim are_stored_entries(state, viewer, result.entries)
  claim are_stored_contracts(state, viewer, result.contracts)

  History.of(read_entries(state, viewer), read_contracts(state, viewer))
}

fn read_entries(state: State, viewer: Viewer) -> List<Entry> {
  claim are_stored_entries(state, viewer, result) and ids_differ(result)

  var entries = List<Entry>()
  for row in state.visits.all().under(viewer.elevator()) {
    invariant ids_differ(entries)
    invariant every entry in entries { is_as_stored(state, viewer, entry) }
    invariant every id: Text {
      entries.count(entry => entry.id == id)
        == if standing.stored_diagnosis(state, viewer, id) is none
            or _rest.rows_left().get((viewer.elevator(), id)) is not none {
              0
            } else {
              1
            }
    }

    reported = viewer.open(row.value())
    prove row.key().0 == viewer.elevator()
    prove viewer.sees(state.visits.row((viewer.elevator(), row.key().1))) == some(reported)
    diagnosis = standing.current_diagnosis(state, viewer, row.key().1, reported) else continue
    prove entries.count(entry => entry.id == row.key().1) == 0
    prove every entry in entries { entry.id != row.key().1 }
    entries.push(entry_for(state, row.key().1, reported, diagnosis))
    prove is_as_stored(state, viewer, entries[entries.size - 1])
  }

  entries
}

fn read_contracts(state: State, viewer: Viewer) -> List<Contract> {
  claim are_stored_contracts(state, viewer, result)

  var contracts = List<Contract>()
  for row in state.contracts.all().under(viewer.elevator()) {
    invariant every day: Date {
      if stored_contract(state, viewer, day) is some(year) {
        contracts.has(year) or _rest.rows_left().get((viewer.elevator(), day)) is not none
      }
    }

    contracts.push(viewer.open(row.value()))
    prove stored_contract(state, viewer, row.key().1) == some(contracts[contracts.size - 1])
  }

  contracts
}

// `entries` are in the order that they were reported.
fn History.of(take entries: List<Entry>, take contracts: List<Contract>) -> History {
  proved require ids_differ(entries)
  claim is_permutation(result.entries, old entries) and result.contracts == old contracts

  places = crew_places(entries)
  entries.sort_by(entry => entry.rank(places))
  settlements = settlement.settle(linked_facts(entries), contracts)
  History { entries, contracts, settlements }
}

fn entry_for(state: State, id: Str, reported: Visit, diagnosis: Diagnosis) -> Entry {
  component = state.components.get(diagnosis.component) else panic("components are never removed")
  finding = Finding {
    failed_at: reported.failed_at,
    started_at: reported.work.started_at,
    finished_at: reported.work.finished_at,
    trip_counter: reported.trip_counter,
    trip_counter_at_finish: reported.trip_counter_at_finish,
    component: component.lineage,
    cause: diagnosis.cause,
    is_repair: reported.work.kind.has_repair(),
    window: reported.repeat_window,
  }

  facts = Facts { finding, failed_on: german_time.date_of(reported.failed_at), cost: reported.cost }
  Entry { id, mechanic: reported.mechanic, diagnosis, facts, follows: reported.follows?.visit }
}

pub proof fn charges_ignore_order_numbers(
  state: State,
  id: Text,
  reported: Visit,
  diagnosis: Diagnosis,
) {
  claim entry_for(state, id, reported, diagnosis)
    == entry_for(state, id, Visit { ..reported, order_number: none }, diagnosis)
}

pub proof fn charges_ignore_needs_order(state: State, other: State, viewer: Viewer) {
  claim load(State { ..state, elevators: other.elevators }, viewer) == load(state, viewer)
}

pub fn History.position(self, id: Str) -> Size? { @entries.find_where(entry => entry.id == id) }

// Returns where a list that starts from that visit begins, even if it has been withdrawn. That's
// none if the elevator never had the visit.
pub fn History.list_start(self, state: State, viewer: Viewer, id: Str) -> Size? {
  @position(id) else @position_after(try withdrawn_entry(state, viewer, id))
}

// The entry that a withdrawn report last had.
fn withdrawn_entry(state: State, viewer: Viewer, id: Str) -> Entry? {
  stored = try state.visits.get((viewer.elevator(), id))
  for row in state.corrections.all().under(viewer.elevator()).reversed() {
    latest = viewer.open(row.value())
    if latest.visit == id {
      return entry_for(state, id, viewer.open(stored), latest.before)
    }
  }

  panic("each withdrawal is recorded as a correction")
}

// Returns the position of the first entry that would come after `withdrawn` if that were put back.
fn History.position_after(self, withdrawn: Entry) -> Size {
  spec began = withdrawn.facts.finding.started_at
  claim result <= @entries.size

  // No visit that began later is skipped, and none that began sooner is repeated.
  claim every i in 0..result { @entries[i].facts.finding.started_at <= began }
  claim every i in result..@entries.size { began <= @entries[i].facts.finding.started_at }

  // Ids are in the order of the reports.
  places = crew_places((@entries + [withdrawn]).sorted_by(entry => entry.id[..]))
  rank = withdrawn.rank(places)
  @entries.find_where(entry => (entry.rank(places), entry.id[..]) > (rank, withdrawn.id[..]))
    else @entries.size
}

pub fn History.charge(self, position: Size) -> Charge {
  Settlement { episode, reason, shares, .. } = @settlements[position]
  Charge { episode: @entries[episode].id, decision: reason.decision, reason, shares }
}

// What a read of that visit shows, which is nothing if it was withdrawn.
fn History.charge_of(self, id: Str) -> Charge? { @charge(try @position(id)) }

// Lists the visits of `earlier` whose charges are different now.
pub fn History.changes_since(self, earlier: History) -> List<ChargeChange> {
  claim every change in result {
    earlier.charge_of(change.visit) == some(change.before)
      and @charge_of(change.visit) == change.after
      and change.after != some(change.before)
  }

  claim every entry in earlier.entries {
    if @charge_of(entry.id) != earlier.charge_of(entry.id) {
      any change in result { change.visit == entry.id }
    }
  }

  var current = Map<Text, Charge>(), changes = List<ChargeChange>()
  for position, entry in @entries {
    invariant every id: Text {
      current.get(id)
        == if @position(id) is some(at) and at < position { @charge_of(id) } else { none }
    }

    prove @position(entry.id) == some(position)
    current[entry.id] = @charge(position)
  }

  for position, entry in earlier.entries {
    before = earlier.charge(position)
    after = current.get(entry.id)
    prove earlier.position(entry.id) == some(position)
    prove earlier.charge_of(entry.id) == some(before)
    prove @charge_of(entry.id) == after
    if after != before {
      changes.push(ChargeChange { visit: entry.id, before, after })
    }
  }

  changes
}

// Returns a position in `contracts`.
pub fn History.year_on(self, day: Date) -> Size? { @contracts.find_where(it => it.covers(day)) }

pub fn History.callouts_used(self, year: Size) -> Size {
  settlement.callouts_used(@settlements, year)
}
