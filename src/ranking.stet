// The order in which an elevator's visits are grouped, get callouts and are listed.
import ./diagnosis { Diagnosis }
import ./finding { Finding }
import ./repeat_window { Trips }
import ./rows { Entry }

// What the reports of colleagues have in common.
pub data Crew { diagnosis: Diagnosis, failed_at: Moment, trip_counter: Trips }

pub fn crew_of(entry: Entry) -> Crew {
  Finding { failed_at, trip_counter, .. } = entry.facts.finding
  Crew { diagnosis: entry.diagnosis, failed_at, trip_counter }
}

// Of visits that began together, the one reported first comes first. But colleagues all have the
// place of the first of them to report, so that it doesn't matter which of them that was.
pub fn crew_places(as_reported: [Entry]) -> Map<Crew, Size> {
  var places = Map<Crew, Size>()
  for place, entry in as_reported { _ = places.get_or_insert(crew_of(entry), place) }
  places
}

// A history is sorted by this. Entries of equal rank stay in the order that they were reported.
pub fn rank(entry: Entry, places: Map<Crew, Size>) -> (Moment, Size, Moment, Trips) {
  // Each of a crew's repairs of damage has its own episode, and a later visit joins the last that
  // it fits. So those go in the order that their repeat windows close, by time and then by trips.
  Finding { started_at, finished_at, cause, .. } = entry.facts.finding
  place = places[crew_of(entry)]
  if not cause.is_damage { return (started_at, place, started_at, 0) }
  (started_at, place, finished_at, entry.facts.finding.last_reading())
}
