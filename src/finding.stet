// What a visit found, and whether another report fits it, which is to look like the same fault.
import ./component { Lineage }
import ./diagnosis { Cause }
import ./repeat_window { RepeatWindow, Trips }

// What grouping needs to know about a visit. `is_repair` is false if it only freed a passenger.
// A follow-up has `follows`, the position of the visit that announced it.
pub data Finding {
  failed_at: Moment,
  started_at: Moment,
  finished_at: Moment,
  trip_counter: Trips,
  component: Lineage,
  cause: Cause,
  is_repair: Bool,
  window: RepeatWindow,
  follows: Size? = none,
  trip_counter_at_finish: Trips? = none,
}

// The reading from which the trips of the visit's repeat window count.
pub fn Finding.last_reading(self) -> Trips { @trip_counter_at_finish else @trip_counter }

// Only these start a job or lengthen one.
pub fn Finding.is_ordinary_repair(self) -> Bool {
  claim result == (@is_repair and @follows is none)

  @is_repair and @follows is none
}

// Returns whether `later` looks like the fault that `earlier` attended to.
pub fn is_same_fault(earlier: Finding, later: Finding) -> Bool {
  spec micros_later = later.failed_at.micros() - earlier.finished_at.micros()
  spec reading = earlier.trip_counter_at_finish else earlier.trip_counter
  spec has_held = micros_later > earlier.window.days * 86_400 * 1_000_000
    or (micros_later > 0 and later.trip_counter > reading + earlier.window.trips)
  claim result == (component.are_related(earlier.component, later.component) and not has_held)

  // A failure that was already there during a visit is never taken for a new fault, whatever the
  // window and the counters. That covers any colleague, and any second visit for the same call.
  claim if component.are_related(earlier.component, later.component)
      and later.failed_at <= earlier.finished_at {
    result
  }

  // A repair that held for no time held for no trips, whatever a counter that was read later says.
  // If the counter was replaced, the trips may be negative, and that's inside the window too.
  time_held = later.failed_at - earlier.finished_at
  trips_held = if time_held > 0s { later.trip_counter - earlier.last_reading() } else { 0 }
  time_held <= 24h * earlier.window.days
    and trips_held <= earlier.window.trips
    and component.are_related(earlier.component, later.component)
}

// Returns whether `visit` was a repair of the fault that `other` is about.
pub fn repairs(visit: Finding, other: Finding) -> Bool {
  // The claims on jobs, episodes and returns start from this, and would say less if it did.
  claim result == (visit.is_repair and is_same_fault(visit, other))

  visit.is_repair and is_same_fault(visit, other)
}

// Returns whether `other` could share a callout with `visit`. Damage has none to share.
pub fn is_colleague(visit: Finding, other: Finding) -> Bool {
  not visit.cause.is_damage and repairs(visit, other)
}

// Returns whether two reports give the same diagnosis, failure time and trip counter. A follow-up
// gives none of its own, as its counter wasn't read at the failure.
pub fn are_one_crew(a: Finding, b: Finding) -> Bool {
  a.failed_at == b.failed_at
    and a.trip_counter == b.trip_counter
    and a.cause == b.cause
    and a.component == b.component
    and a.follows is none
    and b.follows is none
}

// `earlier` is a repair of the fault that `later` is about, neither found damage, and `later` isn't
// a follow-up.
pub spec fn shares_fault(earlier: Finding, later: Finding) -> Bool {
  repairs(earlier, later)
    and not earlier.cause.is_damage
    and not later.cause.is_damage
    and later.follows is none
}

// Two reports give the same diagnosis, failure time and trip counter.
pub spec fn agree(a: Finding, b: Finding) -> Bool {
  (a.component, a.cause, a.failed_at, a.trip_counter)
      == (b.component, b.cause, b.failed_at, b.trip_counter)
    and a.follows is none
    and b.follows is none
}

// The repair at `first` is the first that the visit at `at` fits, and the rest are for its fault
// too.
pub spec fn fits_one_fault(findings: [Finding], first: Int, at: Int) -> Bool {
  every k in 0..at {
    if k != first and shares_fault(findings[k], findings[at]) {
      first < k and is_same_fault(findings[first], findings[k])
    }
  }
}

// Returns whether each follow-up comes after the repair that it follows, and repairs its fault.
pub fn are_linked(findings: [Finding]) -> Bool {
  every j in 0..findings.size {
    if findings[j].follows is some(i) {
      i < j
        and findings[j].is_repair
        and repairs(findings[i], findings[j])
        and findings[i].cause == findings[j].cause
    } else {
      true
    }
  }
}

pub spec fn are_in_order(findings: [Finding]) -> Bool {
  every j in 0..findings.size {
    every i in 0..j { findings[i].started_at <= findings[j].started_at }
  }
}
