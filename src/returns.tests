// Scenes about who gets a free return, on README's terms.
import json
import server/scenarios { Reply }
import ./diagnosis { Cause }
import ./samples { at }
import ./scenes {
  Draft, Site, announcing, billed, follow_up_on, morning_on, report, report_json, with_readme_site,
}

with scenarios

test "a repair's trips count from the reading at its end, if the report gives one" {
  (free, included) =
    ("free_return fault_not_fixed 0.00 950.00 0.00", "included callout_used 550.00 0.00 400.00")
  cases: List<(Int?, Int, Bool)> = [
    (13_000, 13_500, true),
    (none, 13_500, false),
    (13_000, 23_000, true),
    (13_000, 23_001, false),
    (0, 10_000, true),
    (0, 10_001, false),
  ]
  (trip_counter_at_finish, trip_counter, is_free) = each(cases)
  failed_at = at("2026-03-02T08:00:00+01:00")
  with_readme_site(site => {
    a = report(site.max, Draft {
      ..morning_on("2026-03-20", "belt"),
      failed_at,
      trip_counter_at_finish,
    })

    b = report(site.max, Draft { ..morning_on("2026-03-23", "belt").with_motor(), trip_counter })
    expect billed(b) == if is_free { free } else { included }
    expect (b.text_at("charge.episode") == a.text_at("id")) == is_free
    expect site.callouts_left() == if is_free { 1 } else { 0 }

    scenarios.kill()
    scenarios.start([])
    expect billed(site.show(b.text_at("id"))) == billed(b)
    expect not site.show(b.text_at("id")).contains("trip_counter_at_finish")
    shown = site.show(a.text_at("id"))
    if trip_counter_at_finish is some(reading) {
      expect shown.int_at("trip_counter_at_finish") == reading
    } else {
      expect not shown.contains("trip_counter_at_finish")
    }
  })
}

// README's site, and the id of a repair of misuse on March 2 that left work.
fn with_old_misuse(scene: fn(Site, Text)) {
  with_readme_site(site => {
    misuse = announcing("2026-03-02").caused_by(:misuse)
    scene(site, report(site.max, misuse).text_at("id"))
  })
}

test "a follow-up for damage doesn't make a colleague on a first repair free" {
  (from, to) = each(("10:00", "11:00"), ("11:00", "12:00"))
  with_old_misuse((site, a) => {
    x = report(site.max, morning_on("2026-06-02", "belt", "09:00", "12:00")).text_at("id")
    y = report(site.mia, morning_on("2026-06-02", "belt", from, to).with_motor()).text_at("id")
    f = report(site.sabine, follow_up_on("2026-06-02", a, "09:30", "10:30"))
    expect billed(f) == "chargeable damage 0.00 0.00 150.00"
    expect billed(site.show(x)) == "included callout_used 350.00 0.00 0.00"
    expect billed(site.show(y)) == "included same_callout 550.00 0.00 400.00"
    expect site.show(y).text_at("charge.episode") == x
  })
}

test "a follow-up for damage makes a lone repair free only if it had ended, whoever reports first" {
  (from, to, charge) = each(
    ("09:00", "10:00", "included callout_used 550.00 0.00 400.00"),
    ("08:30", "10:30", "included callout_used 550.00 0.00 400.00"),
    ("08:00", "09:00", "free_return fault_not_fixed 0.00 950.00 0.00"),
  )
  is_follow_up_first = each(false, true)
  with_old_misuse((site, a) => {
    f = Draft { ..follow_up_on("2026-06-02", a, from, to), trip_counter: 1_001 }
    if is_follow_up_first { expect report(site.sabine, f).status() == 201 }
    x = report(site.max, morning_on("2026-06-02", "belt").with_motor()).text_at("id")
    if not is_follow_up_first { expect report(site.sabine, f).status() == 201 }
    expect billed(site.show(x)) == charge
  })
}

test "freeing a passenger after damage doesn't take away a free return" {
  rescue = morning_on("2026-04-08", "belt").as_release().caused_by(:external)
  with_readme_site(site => {
    a = report(site.max, morning_on("2026-03-02", "belt")).text_at("id")
    expect billed(report(site.max, morning_on("2026-03-30", "belt").as_release()))
      == "free_return fault_not_fixed 0.00 150.00 0.00"
    expect billed(report(site.max, rescue)) == "included passenger_release 150.00 0.00 0.00"
    b = report(site.max, morning_on("2026-04-09", "belt").with_motor())
    expect billed(b) == "free_return fault_not_fixed 0.00 950.00 0.00"
    expect b.text_at("charge.episode") == a and site.callouts_left() == 1
  })
}

test "a follow-up frees both breakdowns that it begins during, whichever is reported first" {
  (cause, lock_charge) = each(
    (Cause.wear, "free_return fault_not_fixed 0.00 250.00 0.00"),
    (Cause.misuse, "chargeable damage 0.00 0.00 250.00"),
  )
  lock = morning_on("2026-06-02", "lock", "09:00", "11:00").caused_by(cause)
  belt = morning_on("2026-06-02", "belt", "09:00", "11:00").with_motor()
  var breakdowns = [(lock, lock_charge), (belt, "free_return fault_not_fixed 0.00 1050.00 0.00")]
  if each(false, true) { breakdowns.reverse() }
  with_readme_site(site => {
    a = report(site.max, morning_on("2026-03-02", "operator").leaving_work())
    sent = [report(site.mia, breakdowns[0].0), report(site.noa, breakdowns[1].0)]
    f = report(site.max, follow_up_on("2026-06-02", a.text_at("id"), "10:00", "11:00"))
    expect billed(f) == "included same_callout 150.00 0.00 0.00"
    for i, (_, charge) in breakdowns { expect billed(site.show(sent[i].text_at("id"))) == charge }
    expect site.callouts_left() == 1
  })
}

test "a release without release_only counts as a repair, though it left no time for one" {
  rescue = Draft { ..morning_on("2026-03-02", "belt").as_release(), release_only: false }
  with_readme_site(site => {
    expect billed(report(site.max, rescue)) == "included callout_used 150.00 0.00 0.00"
    expect billed(report(site.max, morning_on("2026-03-03", "belt").with_motor()))
      == "free_return fault_not_fixed 0.00 950.00 0.00"
  })
}

test "a follow-up's trips count from the reading at its end, and its nulls are left out" {
  (trip_counter, charge) = each(
    (23_000, "free_return fault_not_fixed 0.00 150.00 0.00"),
    (23_001, "included callout_used 150.00 0.00 0.00"),
  )
  with_readme_site(site => {
    a = report(site.max, announcing("2026-03-02").caused_by(:manufacturing_defect)).text_at("id")
    draft = Draft { ..follow_up_on("2026-06-01", a).with_motor(), trip_counter_at_finish: 13_000 }
    nulls = `{"failed_at":null,"diagnosis":null,"order_number":null,`
    f = report_json(site.max, nulls + json.encode(draft).trim_prefix(`{`))
    expect billed(f) == "included same_callout 150.00 800.00 0.00"
    expect f.int_at("trip_counter_at_finish") == 13_000 and not f.contains("order_number")
    expect billed(report(site.max, Draft { ..morning_on("2026-06-08", "belt"), trip_counter }))
      == charge
  })
}

test "an unannounced second repair of the same damage is charged, in its own episode" {
  first = morning_on("2026-03-02", "belt").caused_by(:misuse)
  second = morning_on("2026-03-09", "belt").caused_by(:misuse).with_motor()
  with_readme_site(site => {
    expect report(site.max, first).status() == 201
    b = report(site.max, Draft { ..second, failed_at: first.failed_at })
    expect billed(b) == "chargeable damage 0.00 0.00 950.00"
    expect b.text_at("charge.episode") == b.text_at("id") and site.callouts_used() == 0
  })
}
