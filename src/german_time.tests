import ./samples { at }

expect "{date_of(at("2026-12-31T23:00:00Z"))}" == "2027-01-01"

test "a weekend runs from Saturday 00:00 to Monday 00:00 in Germany" {
  expect weekend_time(at("2027-01-08T20:00:00Z"), at("2027-01-08T23:00:00Z")) == 0s
  expect weekend_time(at("2027-01-08T22:00:00Z"), at("2027-01-08T23:20:00Z")) == 20m
  expect weekend_time(at("2026-07-05T21:15:00Z"), at("2026-07-06T03:00:00Z")) == 45m
}

test "a weekend is an hour shorter or longer when the clocks change" {
  expect weekend_time(at("2026-03-27T00:00:00Z"), at("2026-03-31T00:00:00Z")) == 47h
  expect weekend_time(at("2026-10-23T00:00:00Z"), at("2026-10-27T00:00:00Z")) == 49h
}

// Summer time in 2026, from the calendar and not from the zone's data.
const summer = (at("2026-03-29T01:00:00Z"), at("2026-10-25T01:00:00Z"))
const first_monday = at("2025-12-29T00:00:00+01:00")

fn is_weekend_hour(hour: Int) -> Bool {
  moment = first_monday + 1h * hour
  on_the_clock = hour + if summer.0 <= moment and moment < summer.1 { 1 } else { 0 }
  on_the_clock / 24 % 7 >= 5
}

test "weekend time matches a count of the hours, from every hour of a year" {
  hours = each(1, 30, 168)
  for first in 0..24 * 371 {
    start = first_monday + 1h * first
    counted = List.filled_by(hours, i => first + i).count(hour => is_weekend_hour(hour))
    expect weekend_time(start, start + 1h * hours) == 1h * counted
  }
}
