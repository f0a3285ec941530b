// One elevator's standing reports, in order and each with its charge. That's worked out from its
// rows whenever it's needed.
import time { Date }
import ./access { Viewer }
import ./charges { Decision, Reason, Shares }
import ./contract { Contract }
import ./finding { Finding, are_in_order }
import ./ranking
import ./rows { Entry }
import ./settlement { Facts, Settlement }
import ./state { State }

// Each entry has the settlement at its position.
pub type History {
  pub readonly entries: List<Entry>,
  pub readonly contracts: List<Contract>,
  settlements: List<Settlement>,
}
  claim rows.ids_differ(@entries)
  claim are_in_order(@entries.map(entry => entry.facts).map(visit => visit.finding))
  claim @settlements == settlement.settle(linked_facts(@entries), @contracts)

// An episode is known by the id of its first visit.
pub data Charge { episode: Text, decision: Decision, reason: Reason, shares: Shares }

pub fn load(state: State, viewer: Viewer) -> History {
  claim rows.are_stored_entries(state, viewer, result.entries)
  claim rows.are_stored_contracts(state, viewer, result.contracts)

  History.of(rows.read_entries(state, viewer), rows.read_contracts(state, viewer))
}

// `entries` are in the order that they were reported.
fn History.of(take entries: List<Entry>, take contracts: List<Contract>) -> History {
  proved require rows.ids_differ(entries)
  claim is_permutation(result.entries, old entries) and result.contracts == old contracts

  places = ranking.crew_places(entries)
  entries.sort_by(entry => ranking.rank(entry, places))
  settlements = settlement.settle(linked_facts(entries), contracts)
  History { entries, contracts, settlements }
}

pub proof fn charges_ignore_needs_order(state: State, other: State, viewer: Viewer) {
  claim load(State { ..state, elevators: other.elevators }, viewer) == load(state, viewer)
}

pub fn History.position(self, id: Str) -> Size? { @entries.find_where(entry => entry.id == id) }

pub fn History.charge(self, position: Size) -> Charge {
  Settlement { episode, reason, shares, .. } = @settlements[position]
  Charge { episode: @entries[episode].id, decision: reason.decision, reason, shares }
}

// What a read of that visit shows, which is nothing if it was withdrawn.
pub fn History.charge_of(self, id: Str) -> Charge? { @charge(try @position(id)) }

// Returns a position in `contracts`.
pub fn History.year_on(self, day: Date) -> Size? { @contracts.find_where(it => it.covers(day)) }

pub fn History.callouts_used(self, year: Size) -> Size {
  settlement.callouts_used(@settlements, year)
}

// They're that entry's facts, and lead to the earlier entry that it follows, if it follows one.
spec fn is_linked(entries: [Entry], at: Int, facts: Facts) -> Bool {
  (own, position) = (entries[at].facts, facts.finding.follows)
  facts == Facts { ..own, finding: Finding { ..own.finding, follows: position } }
    and match position {
      some(i) => i < at and entries[at].follows == some(entries[i].id)
      none => entries[at].follows is none
    }
}

// Returns the entries' facts, where each follow-up has the position of the visit that it follows.
fn linked_facts(entries: [Entry]) -> List<Facts> {
  claim result.size == entries.size
  claim every at in 0..entries.size { is_linked(entries, at, result[at]) }

  List.filled_by(entries.size, at => {
    var facts = copy entries[at].facts
    facts.finding.follows = entries[at].follows.map(id => {
      entries[..at].find_last_where(entry => entry.id == id)
        else panic("a visit isn't withdrawn before its follow-up, and began sooner")
    })

    facts
  })
}
