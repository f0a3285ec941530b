// Groups one elevator's visits into fault episodes.
import ./component { Lineage }

// Damage is the customer's risk, and no plan covers its repair.
pub table Cause        | is_damage: Bool {
  wear                 | false
  manufacturing_defect | false
  not_found            | false
  misuse               | true
  external             | true
}

pub type Trips = Int where 0 <= it <= 1_000_000_000
pub type Days = Int where 0 <= it <= 3_650

// How long a repair has to hold. The window closes when either limit is passed.
pub data RepeatWindow { days: Days, trips: Trips }

// What grouping needs to know about a visit. `is_repair` is false if it only freed a passenger.
pub data Finding {
  failed_at: Moment,
  started_at: Moment,
  finished_at: Moment,
  trip_counter: Trips,
  component: Lineage,
  cause: Cause,
  is_repair: Bool,
  window: RepeatWindow,
}

// `episode` is the position of the episode's first visit. A return is a visit that comes after a
// repair in its episode.
pub data Placement { episode: Size, is_return: Bool }

// Returns whether `later` looks like the fault that `earlier` attended to.
pub fn is_same_fault(earlier: Finding, later: Finding) -> Bool {
  // Either difference may be negative: a second visit may answer the first one's call, and a trip
  // counter may have been replaced. That counts as inside the window.
  later.trip_counter - earlier.trip_counter <= earlier.window.trips
    and later.failed_at - earlier.finished_at <= 24h * earlier.window.days
    and component.are_related(earlier.component, later.component)
}

// Returns whether `later` shows that `earlier` didn't fix the fault. New damage doesn't show that.
pub fn is_failed_repair(earlier: Finding, later: Finding) -> Bool {
  earlier.is_repair and not later.cause.is_damage and is_same_fault(earlier, later)
}

// `findings` are in the order that the visits began.
pub fn group(findings: [Finding]) -> List<Placement> {
  claim result.size == findings.size
  claim every j in 0..result.size { result[j].episode <= j }
  claim every j in 0..result.size {
    result[j].is_return == any i in 0..j {
      findings[i].is_repair and result[i].episode == result[j].episode
    }
  }

  // No failed repair is missed, whatever came in between.
  claim every j in 0..result.size {
    every i in 0..j {
      if is_failed_repair(findings[i], findings[j]) { result[j].is_return }
    }
  }

  var placements = List<Placement>(), repaired_episodes = Set<Int>()
  for at, finding in findings {
    invariant placements.size == at
    invariant every episode: Int {
      repaired_episodes.has(episode)
        == any i in 0..at { findings[i].is_repair and placements[i].episode == episode }
    }

    // A failed repair comes first, so that a release in between can't hide it. Otherwise the visit
    // may follow a release, though damage never joins an episode that has had a repair.
    previous = findings[..at].find_last_where(earlier => is_failed_repair(earlier, finding))
      else last_before(at, i => {
        is_same_fault(findings[i], finding)
          and not (finding.cause.is_damage and repaired_episodes.has(placements[i].episode))
      })

    episode = if previous is some(i) { placements[i].episode } else { at }
    placements.push(Placement { episode, is_return: repaired_episodes.has(episode) })
    if finding.is_repair { repaired_episodes.add(episode) }
  }

  placements
}

fn last_before(end: Size, matches: fn(Size) -> Bool) -> Size? {
  claim if result is some(found) { found < end }

  for i in reverse 0..end {
    if matches(i) { return i }
  }

  none
}
