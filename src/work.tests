import ./samples { at }

const rates = Rates { travel_fee: 50, hourly_rate: 100, weekend_surcharge_percent: 50 }

fn two_hours(start: Str, kind: VisitKind) -> Work {
  Work { started_at: at(start), finished_at: at(start) + 2h, kind, parts: [] }
}

test "a repair costs its travel, its time and its parts" {
  var work = two_hours("2027-01-05T09:00:00+01:00", :repair)
  work.finished_at += 1m
  work.parts = [
    Part { name: "Roller", class: :minor, quantity: 3, unit_price: 9.99 },
    Part { name: "Motor", class: :major, quantity: 1, unit_price: 800 },
    Part { name: "Clip", class: :minor, quantity: 2, unit_price: 0.10 },
  ]

  cost = work.cost(rates)
  expect cost.travel == 50 and cost.labor == 201.67
  expect cost.minor_parts == 30.17 and cost.major_parts == 800
  expect cost.total() == 1081.84
}

test "only the time on a weekend has a surcharge" {
  expect two_hours("2027-01-08T22:30:00+01:00", :repair).cost(rates).weekend_surcharge == 25
}

test "a release takes in the travel, and the time and surcharge until the passenger is free" {
  saturday = "2027-01-09T09:00:00+01:00"
  kind = each(VisitKind.release_alone(at(saturday) + 30m), VisitKind.release)
  alone = two_hours(saturday, kind).cost(rates)
  expect alone.release == 350 and alone.total() == 350

  both = two_hours(saturday, :release_then_repair(at(saturday) + 30m)).cost(rates)
  expect both.release == 125 and both.labor == 150 and both.weekend_surcharge == 75
  expect both.total() == 350
}

// Ten minutes cost 16.666…, and their surcharge 8.333….
test "a weekend surcharge is rounded once" {
  start = at("2027-01-09T09:00:00+01:00")
  work = Work { started_at: start, finished_at: start + 10m, kind: :repair, parts: [] }
  expect work.cost(rates).weekend_surcharge == 8.33
  expect Work { ..work, kind: :release_alone(start) }.cost(rates).release == 75
}

test "the longest visit can be priced at the highest rates" {
  highest = Rates { travel_fee: 1_000_000, hourly_rate: 1_000_000, weekend_surcharge_percent: 100 }
  start = at("2027-01-04T00:00:00+01:00")
  work = Work {
    started_at: start,
    finished_at: start + longest_visit,
    kind: :release_alone(start),
    parts: [],
  }

  expect work.cost(highest).release == 217_000_000
}
