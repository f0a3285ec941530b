// Maintenance plans, and the contract years in which an elevator has one.
import time { Date }
import ./money { Percent }
import ./names { Name }
import ./repeat_window { Trips }

pub type BaseCallouts = Int where 0 <= it <= 1_000
pub type TripsPerCallout = Int where it >= 1

// How much of an included repair's parts the plan pays, and whether it pays the weekend surcharge.
pub data Coverage { minor_parts_percent: Percent, major_parts_percent: Percent, weekends: Bool }

pub data Plan {
  name: Name,
  base_callouts: BaseCallouts,
  trips_per_extra_callout: TripsPerCallout,
  coverage: Coverage,
}

pub type StartDate = Date where it.year < 9999

// One year of a plan, for an elevator whose use is agreed as `trips_per_year`.
pub data Contract { starts_on: StartDate, plan: Plan, trips_per_year: Trips }

pub fn Contract.allowance(self) -> Size {
  // Each callout past the base has its full step of trips, and no full step is left over.
  spec step = @plan.trips_per_extra_callout
  claim 0 <= @trips_per_year - (result - @plan.base_callouts) * step < step

  @plan.base_callouts + @trips_per_year / @plan.trips_per_extra_callout
}

pub proof fn heavier_use_never_gets_fewer_callouts(light: Contract, heavy: Contract) {
  require light.plan == heavy.plan, light.trips_per_year <= heavy.trips_per_year
  claim light.plan.base_callouts <= light.allowance() <= heavy.allowance()
}

// The day after a contract year's last. A year from February 29 runs through February 28.
pub fn renewal_date(starts_on: StartDate) -> Date {
  year = starts_on.year + 1
  Date.of(year, starts_on.month, starts_on.day) else Date { year, month: 3, day: 1 }
}

pub fn Contract.covers(self, day: Date) -> Bool {
  // It has the rest of the calendar year that it starts in, and the next up to its anniversary.
  spec is_before_anniversary =
    day.month < @starts_on.month or (day.month == @starts_on.month and day.day < @starts_on.day)
  claim result == (day.year == @starts_on.year + if is_before_anniversary { 1 } else { 0 })

  @starts_on <= day and day < renewal_date(@starts_on)
}

pub fn years_overlap(a: StartDate, b: StartDate) -> Bool {
  a < renewal_date(b) and b < renewal_date(a)
}

pub proof fn years_overlap_just_if_they_share_a_day(a: Contract, b: Contract, day: Date) {
  claim if a.covers(day) and b.covers(day) { years_overlap(a.starts_on, b.starts_on) }
  claim if years_overlap(a.starts_on, b.starts_on) {
    a.covers(b.starts_on) or b.covers(a.starts_on)
  }
}

pub proof fn a_renewal_leaves_no_day_uncovered(first: Contract, next: Contract, day: Date) {
  require next.starts_on == renewal_date(first.starts_on)
  require first.starts_on <= day, day <= next.starts_on
  claim first.covers(day) != next.covers(day)
}
