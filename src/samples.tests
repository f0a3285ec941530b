// Values that the tests of several modules use.
import time
import ./component { Lineage }
import ./contract { Contract, Coverage, Plan }
import ./names { Code }
import ./repeat_window { RepeatWindow }
import ./tariff { Tariff }
import ./work { Rates }

pub const terms = Tariff {
  rates: Rates { travel_fee: 50, hourly_rate: 100, weekend_surcharge_percent: 50 },
  repeat_window: RepeatWindow { days: 30, trips: 1_000 },
}

pub fn at(timestamp: Str) -> Moment { time.parse(timestamp) else panic("that's a timestamp") }

// Reads a path such as "doors/operator/belt".
pub fn lineage(path: Str) -> Lineage {
  var codes = List<Code>()
  for code in path.split('/') { codes.push(code) }
  codes
}

pub fn date(text: Str) -> time.Date { time.Date.parse(text) else panic("that's a date") }

// A contract with no weekends, all minor parts and half of the major ones.
pub fn contract_from(starts_on: Str, callouts: Int) -> Contract {
  coverage = Coverage { minor_parts_percent: 100, major_parts_percent: 50, weekends: false }
  plan = Plan { name: "Basis", base_callouts: callouts, trips_per_extra_callout: 100_000, coverage }
  Contract { starts_on: date(starts_on), plan, trips_per_year: 0 }
}
