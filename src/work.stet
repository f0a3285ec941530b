// What a mechanic did on a visit, and what that costs.
import server/store
import ./german_time
import ./money { Amount, Euros, Percent, Price }
import ./names { Name }

pub const longest_visit = 168h

// A plan covers each class to its own degree.
pub type PartClass = minor | major
pub type Quantity = Int where 1 <= it <= 1_000
pub data Part { name: Name, class: PartClass, quantity: Quantity, unit_price: Price }
pub type Parts = List<Part> where it.size <= 50

// A release is the freeing of a trapped passenger, and comes before any repair. Only older rows
// have the case `release`, which is a release alone whose time wasn't stored.
pub type VisitKind =
  | repair
  | release
  | release_then_repair(freed_at: Moment)
  | release_alone(freed_at: Moment)

pub fn VisitKind.has_repair(self) -> Bool { self is :repair | :release_then_repair(_) }

pub fn VisitKind.freed_at(self) -> Moment? {
  match self {
    :release_then_repair(freed_at) | :release_alone(freed_at) => freed_at
    :repair | :release => none
  }
}

pub data Work { started_at: Moment, finished_at: Moment, kind: VisitKind, parts: Parts }
pub Work is store.Row { kind as "job" }  // That's its name in the stored rows.

// Times that only touch don't overlap.
pub fn Work.overlaps(self, other: Work) -> Bool {
  @started_at < other.finished_at and other.started_at < @finished_at
}

// The surcharge is on the hourly rate.
pub data Rates { travel_fee: Price, hourly_rate: Price, weekend_surcharge_percent: Percent }

// `release` is all that it cost to free a passenger, with the travel fee and its part of the
// weekend surcharge. The other lines are for the repair.
pub data Cost {
  release: Amount,
  travel: Amount,
  labor: Amount,
  weekend_surcharge: Amount,
  minor_parts: Amount,
  major_parts: Amount,
}

pub fn Cost.parts(self) -> Amount { @minor_parts + @major_parts }

pub fn Cost.total(self) -> Amount { @release + @travel + @labor + @weekend_surcharge + @parts() }

// Exact prices are counted in these fractions of a cent, which need no rounding.
const cent = 100 * 3_600_000

spec fn exact_labor(rates: Rates, start: Moment, end: Moment) -> Int {
  rates.hourly_rate.units * (end - start).ms() * 100
}

spec fn exact_surcharge(rates: Rates, start: Moment, end: Moment) -> Int {
  weekend = german_time.weekend_time(start, end)
  rates.hourly_rate.units * weekend.ms() * rates.weekend_surcharge_percent
}

// Half a cent is rounded up.
spec fn is_nearest_cent(cents: Int, exact: Int) -> Bool {
  -cent / 2 < cents * cent - exact <= cent / 2
}

spec fn parts_cents(parts: [Part], class: PartClass) -> Int {
  parts.sum(it => if it.class == class { it.unit_price.units * it.quantity } else { 0 })
}

pub fn Work.cost(self, rates: Rates) -> Cost {
  claim result.minor_parts.units == parts_cents(@parts, :minor)
  claim result.major_parts.units == parts_cents(@parts, :major)

  // A customer may have to pay the repair's lines, so none of a release's travel or time is in
  // them.
  claim result.travel == if @kind is :repair { rates.travel_fee } else { 0 }
  claim if @kind is :repair { result.release == 0 }
  claim if @kind is :release_alone(_) | :release {
    result.labor == 0 and result.weekend_surcharge == 0
  }

  // No line is more than half a cent from its exact price.
  spec split = match @kind {
    :repair => @started_at
    :release_alone(_) | :release => @finished_at
    :release_then_repair(freed_at) => freed_at
  }

  claim if split <= @finished_at {
    is_nearest_cent(result.labor.units, exact_labor(rates, split, @finished_at))
  }

  claim is_nearest_cent(result.weekend_surcharge.units, exact_surcharge(rates, split, @finished_at))
  claim if @kind is not :repair and @started_at <= split {
    is_nearest_cent(
      result.release.units - rates.travel_fee.units,
      exact_labor(rates, @started_at, split) + exact_surcharge(rates, @started_at, split),
    )
  }

  repair_start = match @kind {
    :repair => @started_at
    :release_alone(_) | :release => @finished_at
    :release_then_repair(freed_at) => freed_at
  }

  is_rescue = @kind is not :repair
  release_time = rates.price(
    worked: repair_start - @started_at,
    weekend: german_time.weekend_time(@started_at, repair_start),
  )
  Cost {
    release: if is_rescue { rates.travel_fee + release_time } else { 0 },
    travel: if is_rescue { 0 } else { rates.travel_fee },
    labor: rates.price(worked: @finished_at - repair_start),
    weekend_surcharge: rates.price(weekend: german_time.weekend_time(repair_start, @finished_at)),
    minor_parts: @parts_cost(:minor),
    major_parts: @parts_cost(:major),
  }
}

fn Work.parts_cost(self, class: PartClass) -> Amount {
  var total: Euros = 0
  for fitted in @parts {
    if fitted.class == class { total += fitted.unit_price * fitted.quantity }
  }

  total
}

// Returns the labor for `worked` and the surcharge for `weekend`, added up and then rounded.
fn Rates.price(self, worked: Duration = 0s, weekend: Duration = 0s) -> Amount {
  rate: Euros = @hourly_rate
  percent_ms = worked.ms() * 100 + weekend.ms() * @weekend_surcharge_percent
  rate.mul_div(percent_ms, 1h.ms() * 100, :half_up) else panic("a visit lasts a week at most")
}
