import server/scenarios
import /src/diagnosis { Cause }
import /src/names { Name }
import /src/samples { at }
import /src/scenes {
  Draft, billed, morning_on, refusal, release_on, repair_on, report, report_json, tariff_from,
  with_readme_site, with_site,
}

with scenarios

test "a visit is priced by the tariff of its day" {
  with_site(site => {
    _ = site.sabine.post("/tariffs", tariff_from("2027-02-02", "120"))
    expect report(site.max, repair_on("2027-02-01", "belt")).json_at("cost.labor") == "100.00"
    expect report(site.max, repair_on("2027-02-02", "belt")).json_at("cost.labor") == "120.00"
    expect report(site.max, repair_on("2025-12-31", "belt")).text_at("error") == "no_tariff"
  })
}

test "a report that can't be true is refused" {
  with_site(site => {
    (good, release) = (repair_on("2027-02-01", "belt"), release_on("2027-02-01", "belt"))
    for draft in [
      Draft { ..good, failed_at: good.finished_at },
      Draft { ..good, finished_at: good.started_at },
      Draft { ..good, finished_at: good.started_at + 169h },
      Draft { ..good, finished_at: at("9999-12-31T23:59:59Z") },
      repair_on("2027-03-02", "belt"),
    ] {
      expect report(site.max, draft).text_at("error") == "bad_times"
    }

    for draft in [
      Draft { ..release, passenger_freed_at: none },
      Draft { ..release, passenger_freed_at: good.started_at - 1s },
      Draft { ..release, passenger_freed_at: good.finished_at + 1s },
      release.with_motor(),
    ] {
      expect report(site.max, draft).text_at("error") == "bad_release"
    }

    expect report(site.max, repair_on("2027-02-01", "wings")).text_at("field")
      == "diagnosis.component"
    expect report(site.max, good, "e9").status() == 404
    expect report(site.ann, good).status() == 403
  })
}

test "a report with several faults gets the first refusal" {
  with_site(site => {
    // Each step mends the fault that was named. No tariff had started in 2025.
    expect report(site.max, repair_on("2026-01-01", "belt")).status() == 201
    var draft = Draft { ..repair_on("2025-12-31", "wings").leaving_work(), release_only: true }
    draft.failed_at = at("2024-12-31T09:00:00Z")
    draft.finished_at = at("2028-01-01T12:00:00Z")
    expect refusal(report(site.max, draft, "e9")) == "400 bad_follow_up"
    draft.work_left = none
    expect refusal(report(site.max, draft, "e9")) == "404 not_found"
    expect report(site.max, draft).contains("hasn't finished")
    draft.finished_at = at("2027-01-01T12:00:00Z")
    expect report(site.max, draft).contains("a week at most")
    draft.finished_at = at("2026-01-01T12:00:00Z")
    expect report(site.max, draft).contains("300 days")
    draft.failed_at = draft.started_at
    expect refusal(report(site.max, draft)) == "400 bad_release"
    draft.release_only = false
    expect report(site.max, draft).text_at("field") == "diagnosis.component"
    draft.diagnosis = Diagnosis { component: "belt", cause: :wear }
    expect refusal(report(site.max, draft)) == "409 no_tariff"
    draft.started_at += 24h
    expect refusal(report(site.max, draft)) == "409 already_reported"
  })
}

test "a mistyped year is refused, and doesn't make a repair free" {
  again = morning_on("2027-01-05", "belt").with_motor()
  with_readme_site(site => {
    expect scenes.add_contract(site.sabine, "e1", "2027-01-01").status() == 201
    expect report(site.max, morning_on("2026-03-02", "belt")).status() == 201
    mistyped = report(site.max, Draft { ..again, failed_at: at("2026-01-05T08:00:00+01:00") })
    expect mistyped.status() == 400 and mistyped.text_at("error") == "bad_times"
    expect mistyped.contains("300 days")
    expect site.ann.get("/elevators/e1/visits").int_at("items.size") == 1
    expect billed(report(site.max, again)) == "included callout_used 550.00 0.00 400.00"
  })
}

test "a failure may be 300 days before its visit, and not a second more" {
  repair = morning_on("2027-01-05", "belt")
  draft = each(repair, repair.as_release(), Draft { ..repair.as_release(), release_only: false })
  with_readme_site(site => {
    expect scenes.add_contract(site.sabine, "e1", "2027-01-01").status() == 201
    early = report(site.max, Draft { ..draft, failed_at: at("2026-03-11T08:59:59+01:00") })
    expect early.status() == 400 and early.text_at("error") == "bad_times"
    expect report(site.max, Draft { ..draft, failed_at: at("2026-03-11T09:00:00+01:00") }).status()
      == 201
  })
}

test "a mechanic can't report the same time twice" {
  with_site(site => {
    first = repair_on("2027-02-01", "belt")
    next = Draft { ..first, started_at: first.finished_at, finished_at: first.finished_at + 1h }
    expect report(site.max, first).status() == 201
    expect report(site.max, first).text_at("error") == "already_reported"
    expect report(site.max, Draft { ..next, started_at: next.started_at - 1s }).status() == 409
    expect report(site.max, next).status() == 201
  })
}

test "a release alone keeps the time that the passenger was freed" {
  sent = json.decode<Report>(json.encode(release_on("2027-02-01", "belt")))
  slower = Report { ..sent, passenger_freed_at: sent.finished_at }
  expect slower.checked_work(sent.finished_at) != sent.checked_work(sent.finished_at)
}

test "only a repair can leave work, in a text with the limits of the symptoms" {
  release = Draft { ..release_on("2027-02-01", "belt"), work_left: "w".repeat(4_000) }
  repair = Draft { ..release, release_only: false }
  with_site(site => {
    refused = report(site.max, release)
    expect refused.status() == 400 and refused.text_at("error") == "bad_follow_up"
    for work_left in ["", " ", "w".repeat(4_001)] {
      expect report(site.max, Draft { ..repair, work_left }).text_at("field") == "work_left"
    }

    expect report(site.max, repair).text_at("work_left") == repair.work_left
  })
}

test "an order number has the limits of an address, and is shown only if it was given" {
  repair = repair_on("2027-02-01", "belt")
  with_site(site => {
    for order_number in ["", " ", "n".repeat(201), "ö".repeat(101)] {
      refused = report(site.max, Draft { ..repair, order_number })
      expect refused.status() == 400 and refused.text_at("field") == "order_number"
    }

    longest = "n".repeat(200)
    expect report(site.max, Draft { ..repair, order_number: longest }).text_at("order_number")
      == longest
    plain = report(site.max, repair_on("2027-02-02", "belt"))
    expect plain.status() == 201 and not plain.contains("order_number")
  })
}

test "the reading at a visit's end has the trip counter's limits, and a null is left out" {
  repair = repair_on("2027-02-01", "belt")
  with_site(site => {
    for reading in [-1, 1_000_000_001] {
      refused = report(site.max, Draft { ..repair, trip_counter_at_finish: reading })
      expect refused.status() == 400 and refused.text_at("field") == "trip_counter_at_finish"
    }

    with_null = json.encode(Draft { ..repair, trip_counter_at_finish: 777 }).replace("777", "null")
    plain = report_json(site.max, with_null)
    expect plain.status() == 201 and not plain.contains("trip_counter_at_finish")
  })
}

type Kind = repair | release | both
type Minutes = Int where 1 <= it <= 600

test "every field of a report reads back as it was sent, after a restart" (
  kind: Kind,
  gaps: [Minutes; 3],
  trip_counter: Trips,
  trip_counter_at_finish: Trips?,
  symptoms: Name,
  cause: Cause,
  parts: Parts,
  work_left: Name?,
  order_number: Name?,
) {
  set_time_limit(120s)
  var draft = Draft {
    ..repair_on("2027-02-01", "belt", cause),
    trip_counter,
    trip_counter_at_finish,
    symptoms,
    order_number,
  }

  freed_at = draft.started_at + 1m * gaps[1]
  draft.failed_at = draft.started_at - 1m * gaps[0]
  draft.finished_at = freed_at + 1m * gaps[2]
  if kind is not :repair { draft.passenger_freed_at = freed_at }
  if kind is :release { draft.release_only = true } else { draft.parts = parts }
  if kind is not :release { draft.work_left = work_left }

  // Going through Report takes in any field that it gains.
  sent = json.encode(json.decode<Report>(json.encode(draft)))
  with_site(site => {
    id = report_json(site.max, sent).text_at("id")
    scenarios.kill()
    scenarios.start([])
    shown = json.parse(site.show(id).body)
    fields = json.parse(sent)
    for field in fields.root().entries() {
      expect shown.at(field.name).json() == field.value.json()
    }
  })
}

// Up to three years.
type AgeDays = Int where 0 <= it <= 1_096
type Seconds = Int where 0 <= it < 86_400

test "a report of any kind is stored just if its failure is at most 300 days before it began" (
  kind: Kind,
  cause: Cause,
  days: AgeDays,
  seconds: Seconds,
) {
  set_time_limit(120s)
  with_site(site => {
    var accepted = List<Text>()
    for i, whole_days in [days, 299, 300, 365, 366] {
      var draft = repair_on("2027-02-0{i + 1}", "belt", cause)
      draft.failed_at = draft.started_at - 24h * whole_days - 1s * seconds
      if kind is not :repair { draft.passenger_freed_at = draft.finished_at }
      draft.release_only = kind is :release

      reply = report(site.max, draft)
      if (whole_days, seconds) <= (300, 0) {
        expect reply.status() == 201
        accepted.push(reply.text_at("id"))
      } else {
        expect reply.status() == 400 and reply.text_at("error") == "bad_times"
      }
    }

    expect scenes.ids_in(site.ann.get("/elevators/e1/visits")) == accepted
  })
}
