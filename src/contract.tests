import ./samples { contract_from, date }

test "each full step of trips adds a callout" {
  (trips_per_year, callouts) = each((0, 2), (99_999, 2), (100_000, 3), (450_000, 6))
  expect Contract { ..contract_from("2027-01-01", 2), trips_per_year }.allowance() == callouts
}

test "a contract covers one year" {
  year = contract_from("2026-04-01", 2)
  expect year.covers(date("2026-04-01")) and year.covers(date("2027-03-31"))
  expect not year.covers(date("2026-03-31")) and not year.covers(date("2027-04-01"))
}

expect renewal_date(date("2028-02-29")) == date("2029-03-01")
expect years_overlap(date("2026-04-01"), date("2027-03-31"))
expect not years_overlap(date("2026-04-01"), date("2027-04-01"))
expect not years_overlap(date("2027-04-01"), date("2026-04-01"))
