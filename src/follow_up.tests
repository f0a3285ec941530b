import server/scenarios { Reply, TestClient }
import ./scenes {
  Draft, announcing, billed, cancel_follow_up, follow_up_on, morning_on, rediagnose, refusal,
  report, with_open_follow_up, withdraw,
}

with scenarios

test "a follow-up shares its visit's callout after any wait, and opens a new window" {
  with_open_follow_up((site, a) => {
    expect site.show(a).text_at("follow_up") == "open"

    // May 2 is a Saturday.
    var draft = follow_up_on("2026-05-02", a).with_motor()
    draft.trip_counter = 50_000
    fitted = report(site.max, draft)
    expect billed(fitted) == "included same_callout 550.00 0.00 450.00"
    expect fitted.text_at("charge.episode") == a and fitted.text_at("follows") == a
    expect fitted.int_at("trip_counter") == 50_000 and not fitted.contains("follow_up")
    for field in ["failed_at", "diagnosis"] {
      expect fitted.json_at(field) == site.show(a).json_at(field)
    }

    expect site.show(a).text_at("follow_up") == "done" and site.callouts_left() == 1

    again = report(site.max, Draft { ..morning_on("2026-05-11", "belt"), trip_counter: 55_000 })
    expect billed(again) == "free_return fault_not_fixed 0.00 150.00 0.00"
    expect again.text_at("charge.episode") == a
  })
}

test "a breakdown during the wait is free, and so is its follow-up, but not the first one" {
  with_open_follow_up((site, a) => {
    b = report(site.max, announcing("2026-03-09"))
    expect billed(b) == "free_return fault_not_fixed 0.00 150.00 0.00"
    expect site.show(a).text_at("follow_up") == "open"
    expect billed(report(site.max, follow_up_on("2026-03-16", a).with_motor()))
      == "included same_callout 550.00 0.00 400.00"
    expect billed(report(site.max, follow_up_on("2026-03-17", b.text_at("id")).with_motor()))
      == "free_return fault_not_fixed 0.00 950.00 0.00"
  })
}

test "a new breakdown is a free return if a related follow-up begins during its repair" {
  (component, follow_up_from, charge) = each(
    ("operator", "09:59", "free_return fault_not_fixed 0.00 150.00 0.00"),
    ("operator", "10:00", "included callout_used 150.00 0.00 0.00"),
    ("lock", "09:59", "included callout_used 150.00 0.00 0.00"),
  )
  with_open_follow_up((site, a) => {
    breakdown = report(site.max, morning_on("2026-06-01", component)).text_at("id")
    expect billed(report(site.sabine, follow_up_on("2026-06-01", a, follow_up_from, "11:00")))
      .starts_with("included same_callout")
    expect billed(site.show(breakdown)) == charge
  })
}

test "an announcement covers one crew, whoever of them reports first" {
  is_motor_first = each(false, true)
  with_open_follow_up((site, a) => {
    var crew = [
      (site.max, follow_up_on("2026-03-09", a), "150.00 0.00 0.00"),
      (
        site.sabine,
        follow_up_on("2026-03-09", a, "09:30", "10:30").with_motor(),
        "550.00 0.00 400.00",
      ),
    ]
    if is_motor_first { crew.reverse() }
    for (mechanic, draft, shares) in crew {
      expect billed(report(mechanic, draft)) == "included same_callout {shares}"
      expect refusal(report(mechanic, draft)) == "409 already_reported"
    }

    third = follow_up_on("2026-03-09", a, "10:30", "11:00")
    expect refusal(report(site.mia, third)) == "409 no_follow_up"
  })
}

test "a late shift may follow once a colleague links it, and stays if that one is withdrawn" {
  with_open_follow_up((site, a) => {
    all_day = follow_up_on("2026-03-09", a, "09:00", "16:00")
    late = follow_up_on("2026-03-09", a, "13:00", "16:00").with_motor()
    expect report(site.max, follow_up_on("2026-03-09", a, "09:00", "11:00")).status() == 201
    expect refusal(report(site.mia, late)) == "409 no_follow_up"

    link = report(site.sabine, all_day).text_at("id")
    accepted = report(site.mia, late)
    expect accepted.status() == 201
    expect billed(accepted) == "included same_callout 750.00 0.00 400.00"
    expect refusal(report(site.noa, follow_up_on("2026-03-09", a, "16:00", "17:00")))
      == "409 no_follow_up"

    expect withdraw(site.sabine, link).status() == 201
    expect billed(site.show(accepted.text_at("id"))) == billed(accepted)
    expect refusal(report(site.noa, follow_up_on("2026-03-09", a, "11:00", "13:00")))
      == "409 no_follow_up"
    expect report(site.sabine, all_day).status() == 201
  })
}

test "a follow-up outlasts the 300 days and the contract, and changes with a late report" {
  with_open_follow_up((site, a) => {
    fitted = report(site.max, follow_up_on("2027-01-05", a).with_motor())
    expect billed(fitted) == "included same_callout 550.00 0.00 400.00"

    for day in ["2026-01-05", "2026-02-16"] {
      expect report(site.max, morning_on(day, "lock")).status() == 201
    }

    expect billed(site.show(a)) == "chargeable no_callouts_left 0.00 0.00 150.00"
    expect billed(site.show(fitted.text_at("id"))) == "chargeable no_callouts_left 0.00 0.00 950.00"
  })
}

test "a follow-up is priced by its own day's tariff" {
  with_open_follow_up((site, a) => {
    expect site.sabine.post("/tariffs", scenes.tariff_from("2026-03-09", "120")).status() == 201
    expect report(site.max, follow_up_on("2026-03-09", a)).json_at("cost.labor") == "120.00"
  })
}

test "correcting the first report corrects its whole chain" {
  with_open_follow_up((site, a) => {
    b = report(site.max, follow_up_on("2026-03-09", a).leaving_work()).text_at("id")
    c = report(site.max, follow_up_on("2026-03-16", b).with_motor()).text_at("id")
    reply = rediagnose(site.sabine, a, "belt", :misuse)
    expect reply.int_at("changes.size") == 3 and site.callouts_left() == 2
    for at, (id, total) in [(a, "150.00"), (b, "150.00"), (c, "950.00")] {
      expect reply.text_at("changes.{at}.visit") == id
      expect billed(reply, "changes.{at}.after") == "chargeable damage 0.00 0.00 {total}"
      shown = site.show(id)
      expect shown.text_at("diagnosis.cause") == "misuse" and shown.text_at("charge.episode") == a
    }

    expect refusal(rediagnose(site.sabine, b, "belt", :wear)) == "409 is_follow_up"

    // A colleague who reports after the correction has it too.
    expect report(site.sabine, follow_up_on("2026-03-16", b)).text_at("diagnosis.cause") == "misuse"
  })
}

test "a visit can be withdrawn only once nothing follows it" {
  with_open_follow_up((site, a) => {
    crew =
      [site.max, site.sabine].map(it => report(it, follow_up_on("2026-03-09", a)).text_at("id"))
    for id in crew {
      expect refusal(withdraw(site.sabine, a)) == "409 has_follow_up"
      expect withdraw(site.sabine, id).status() == 201
      expect rediagnose(site.sabine, id, "belt", :wear).status() == 404
    }

    expect site.show(a).text_at("follow_up") == "open"
    expect withdraw(site.sabine, a).status() == 201
    expect refusal(report(site.max, follow_up_on("2026-03-09", a))) == "400 bad_follow_up"
    expect site.ann.get("/elevators/e1/visits?from={crew[0]}").int_at("items.size") == 0
  })
}

test "a follow-up that can't be one is refused, and isn't stored" {
  with_open_follow_up((site, a) => {
    (good, call) = (follow_up_on("2026-03-09", a), announcing("2026-03-09"))
    expect refusal(report(site.max, call.as_release())) == "400 bad_follow_up"
    for draft in [
      Draft { ..good, failed_at: call.failed_at },
      Draft { ..good, diagnosis: call.diagnosis },
      Draft { ..good, passenger_freed_at: call.finished_at },
      Draft { ..good, release_only: true },
      Draft { ..good, follows: "", finished_at: good.started_at },
      Draft { ..good, follows: "x".repeat(60_000) },
    ] {
      expect refusal(report(site.max, draft)) == "400 bad_follow_up"
    }

    expect scenes.add_elevator(site.sabine, "e2", scenes.member_id("ann")).status() == 201
    expect refusal(report(site.max, good, "e2")) == "400 bad_follow_up"
    expect refusal(report(site.sabine, follow_up_on("2026-03-02", a, "09:59", "11:00")))
      == "400 bad_times"
    expect scenes.ids_in(site.ann.get("/elevators/e1/visits")) == [a]
    expect scenes.ids_in(site.ann.get("/elevators/e2/visits")) == []

    b = report(site.sabine, follow_up_on("2026-03-02", a, "10:00", "11:00")).text_at("id")
    expect refusal(report(site.max, follow_up_on("2026-03-09", b))) == "409 no_follow_up"
    expect refusal(report(site.max, follow_up_on("2026-03-01", b))) == "400 bad_times"
  })
}

test "a report that follows nothing still needs its failure and its diagnosis" {
  with_open_follow_up((site, a) => {
    var draft = Draft { ..follow_up_on("2026-03-09", a), follows: none }
    expect report(site.max, draft).text_at("message") == "failed_at: is needed"
    draft.failed_at = draft.started_at
    expect report(site.max, draft).text_at("message") == "diagnosis: is needed"
  })
}

test "a supervisor cancels an open follow-up for good, and that changes no charge" {
  with_open_follow_up((site, a) => {
    b = report(site.max, follow_up_on("2026-03-09", a)).text_at("id")
    expect refusal(withdraw(site.sabine, a)) == "409 has_follow_up"
    expect refusal(cancel_follow_up(site.sabine, a)) == "409 no_follow_up"
    withdrawal = withdraw(site.sabine, b)
    expect site.show(a).text_at("follow_up") == "open"

    for client in [site.max, site.ann] { expect cancel_follow_up(client, a).status() == 403 }
    reply = cancel_follow_up(site.sabine, a)
    expect reply.status() == 201 and reply.json_at("changes") == "[]"
    expect reply.json_at("cancels_follow_up") == "true"
    expect not withdrawal.contains("cancels_follow_up")

    scenarios.kill()
    scenarios.start([])
    expect site.ann.get("/elevators/e1/corrections").json_at("items")
      == "[{withdrawal.body},{reply.body}]"
    expect site.show(a).text_at("follow_up") == "cancelled"
    expect billed(site.show(a)) == "included callout_used 150.00 0.00 0.00"
    expect refusal(report(site.max, follow_up_on("2026-03-09", a))) == "409 no_follow_up"
    expect refusal(cancel_follow_up(site.sabine, a)) == "409 no_follow_up"

    expect rediagnose(site.sabine, a, "lock", :wear).status() == 201
    expect site.show(a).text_at("follow_up") == "cancelled"
  })
}

test "a cancellation needs a standing visit that left work" {
  with_open_follow_up((site, a) => {
    finished = report(site.max, morning_on("2026-03-09", "lock")).text_at("id")
    expect refusal(cancel_follow_up(site.sabine, finished)) == "409 no_follow_up"
    expect cancel_follow_up(site.sabine, "nothing").status() == 404
    expect cancel_follow_up(site.sabine, a).status() == 201
    expect withdraw(site.sabine, a).status() == 201
    expect cancel_follow_up(site.sabine, a).status() == 404
  })
}

test "a follow-up whose own follow-up is cancelled is still corrected with its chain" {
  with_open_follow_up((site, a) => {
    b = report(site.max, follow_up_on("2026-03-09", a).leaving_work()).text_at("id")
    corrected = rediagnose(site.sabine, a, "lock", :wear).json_at("after")
    reply = cancel_follow_up(site.sabine, b)
    expect reply.json_at("before") == corrected and reply.json_at("after") == corrected
    expect rediagnose(site.sabine, a, "belt", :misuse).int_at("changes.size") == 2
    expect site.show(b).text_at("diagnosis.cause") == "misuse"
  })
}
