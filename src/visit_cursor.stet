// Finds where a list of visits goes on. Its cursor is the id of a page's first visit.
import ./access { Viewer }
import ./history { History }
import ./ranking
import ./rows { Entry }
import ./state { State }

// Returns where a list that starts from that visit begins, even if it has been withdrawn. That's
// none if the elevator never had the visit.
pub fn list_start(state: State, viewer: Viewer, settled: History, id: Str) -> Size? {
  settled.position(id) else position_after(settled, try rows.withdrawn_entry(state, viewer, id))
}

// Returns the position of the first entry that would come after `withdrawn` if that were put back.
fn position_after(settled: History, withdrawn: Entry) -> Size {
  spec began = withdrawn.facts.finding.started_at
  claim result <= settled.entries.size

  // No visit that began later is skipped, and none that began sooner is repeated.
  claim every i in 0..result { settled.entries[i].facts.finding.started_at <= began }
  claim every i in result..settled.entries.size {
    began <= settled.entries[i].facts.finding.started_at
  }

  // Ids are in the order of the reports.
  places = ranking.crew_places((settled.entries + [withdrawn]).sorted_by(entry => entry.id[..]))
  its_rank = ranking.rank(withdrawn, places)
  settled.entries.find_where(
    entry => (ranking.rank(entry, places), entry.id[..]) > (its_rank, withdrawn.id[..])
  ) else settled.entries.size
}
