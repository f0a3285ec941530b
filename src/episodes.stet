// Groups one elevator's visits into fault episodes.
import ./component { Lineage }
import ./jobs { Job }

// Damage is the customer's risk, and no plan covers its repair.
pub table Cause        | is_damage: Bool {
  wear                 | false
  manufacturing_defect | false
  not_found            | false
  misuse               | true
  external             | true
}

pub type Trips = Int where 0 <= it <= 1_000_000_000
pub type Days = Int where 0 <= it <= 3_650

// How long a repair has to hold. The window closes when either limit is passed.
pub data RepeatWindow { days: Days, trips: Trips }

// What grouping needs to know about a visit. `is_repair` is false if it only freed a passenger.
pub data Finding {
  failed_at: Moment,
  started_at: Moment,
  finished_at: Moment,
  trip_counter: Trips,
  component: Lineage,
  cause: Cause,
  is_repair: Bool,
  window: RepeatWindow,
}

// `episode` is the position of the episode's first visit. A return is a visit that begins once
// its episode's first job is over.
pub data Placement { episode: Size, is_return: Bool }

// Returns whether `later` looks like the fault that `earlier` attended to.
pub fn is_same_fault(earlier: Finding, later: Finding) -> Bool {
  // Either difference may be negative: a second visit may answer the first one's call, and a trip
  // counter may have been replaced. That counts as inside the window.
  later.trip_counter - earlier.trip_counter <= earlier.window.trips
    and later.failed_at - earlier.finished_at <= 24h * earlier.window.days
    and component.are_related(earlier.component, later.component)
}

// Returns whether `visit` was a repair of the fault that `other` is about.
pub fn repairs(visit: Finding, other: Finding) -> Bool {
  visit.is_repair and is_same_fault(visit, other)
}

// The visits that have been placed so far. `repaired_at` has the time that each episode's first job
// ends, if it has had a repair.
type Grouping { placements: List<Placement>, repaired_at: List<Moment?> }

// `findings` are in the order that the visits began.
pub fn group(findings: [Finding]) -> List<Placement> {
  claim result.size == findings.size
  claim every j in 0..result.size { result[j].episode <= j }

  job_of = jobs.find(findings)
  var grouping = Grouping { placements: [], repaired_at: List.filled(findings.size, none) }
  for at, finding in findings {
    previous = if finding.cause.is_damage {
      grouping.previous_for_damage(findings, job_of, at)
    } else {
      grouping.previous_for_fault(findings, at)
    }

    episode = if previous is some(i) { grouping.placements[i].episode } else { at }
    is_return = previous is some(i) and grouping.was_left(i, finding.started_at)
    grouping.placements.push(Placement { episode, is_return })
    if finding.is_repair and not is_return {
      end = job_of[at].finished_at
      grouping.repaired_at[episode] = max(grouping.repaired_at[episode] else end, end)
    }
  }

  grouping.placements
}

// Returns whether the first job in the episode of that visit was over by `moment`.
fn Grouping.was_left(self, visit: Size, moment: Moment) -> Bool {
  @repaired_at[@placements[visit].episode] is some(end) and end <= moment
}

// Returns the visit whose episode the one at `at` joins. A failed repair comes first, so that no
// colleague or release can hide it. Next is a colleague who found no damage, since damage may have
// its own episode, in which the fault would use a second callout.
fn Grouping.previous_for_fault(self, findings: [Finding], at: Size) -> Size? {
  finding = findings[at]
  latest = try findings[..at].find_last_where(it => is_same_fault(it, finding))
  earlier = findings[..latest + 1]
  last_before(earlier.size, i => @was_left(i, finding.started_at) and repairs(earlier[i], finding))
    else earlier.find_last_where(it => not it.cause.is_damage and repairs(it, finding))
    else earlier.find_last_where(it => repairs(it, finding))
    else latest
}

// New damage never joins an episode that has had a repair. But a release during the repair of that
// damage isn't new, and joins it just as if it had been reported first.
fn Grouping.previous_for_damage(self, findings: [Finding], job_of: [Job], at: Size) -> Size? {
  finding = findings[at]
  last_before(at, i => {
    is_same_damage =
      findings[i].is_repair and findings[i].cause.is_damage and job_of[i] == job_of[at]
    may_join =
      @repaired_at[@placements[i].episode] is none or (is_same_damage and not finding.is_repair)
    may_join and is_same_fault(findings[i], finding)
  })
}

fn last_before(end: Size, matches: fn(Size) -> Bool) -> Size? {
  claim if result is some(found) { found < end }

  for i in reverse 0..end {
    if matches(i) { return i }
  }

  none
}
