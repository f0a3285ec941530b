import ./samples { at }

expect "{date_of(at("2026-12-31T23:00:00Z"))}" == "2027-01-01"

test "a weekend runs from Saturday 00:00 to Monday 00:00 in Germany" {
  expect weekend_time(at("2027-01-08T20:00:00Z"), at("2027-01-08T23:00:00Z")) == 0s
  expect weekend_time(at("2027-01-08T22:00:00Z"), at("2027-01-08T23:20:00Z")) == 20m
  expect weekend_time(at("2026-07-05T21:15:00Z"), at("2026-07-06T03:00:00Z")) == 45m
}

test "a weekend is an hour shorter or longer when the clocks change" {
  expect weekend_time(at("2026-03-27T00:00:00Z"), at("2026-03-31T00:00:00Z")) == 47h
  expect weekend_time(at("2026-10-23T00:00:00Z"), at("2026-10-27T00:00:00Z")) == 49h
}
