// Scenes in which several mechanics attend one fault.
import tasks
import server/scenarios { Reply, TestClient }
import ./scenes {
  Draft, Site, billed, follow_up_on, morning_on, rediagnose, repair_on, report, waiting_in,
  with_readme_site, withdraw,
}

with scenarios

// Work on a worn belt that failed at 08:00 on that day of 2026, in German winter time.
fn shift(day: Str = "03-02", from: Str = "09:00", to: Str = "10:00") -> Draft {
  morning_on("2026-{day}", "belt", from, to)
}

// Max reports no parts, and then Mia the motor, both from 09:00 to 10:00.
fn Site.replace_motor(self, day: Str = "03-02") -> (Reply, Reply) {
  (report(@max, shift(day)), report(@mia, shift(day).with_motor()))
}

test "a second mechanic on the same job shares its callout" {
  with_readme_site(site => {
    (a, b) = site.replace_motor()
    expect billed(a) == "included callout_used 150.00 0.00 0.00"
    expect billed(b) == "included same_callout 550.00 0.00 400.00"
    expect b.text_at("charge.episode") == a.text_at("id")
    expect site.callouts_used() == 1
  })
}

test "if the other mechanic reports first, the reasons swap and the shares stay" {
  with_readme_site(site => {
    expect billed(report(site.mia, shift().with_motor()))
      == "included callout_used 550.00 0.00 400.00"
    expect billed(report(site.max, shift())) == "included same_callout 150.00 0.00 0.00"
    expect site.callouts_used() == 1
  })
}

test "a crew shares the last callout" {
  with_readme_site(site => {
    _ = report(site.max, repair_on("2026-01-12", "drive"))
    (a, b) = site.replace_motor()
    expect billed(a) == "included callout_used 150.00 0.00 0.00"
    expect billed(b) == "included same_callout 550.00 0.00 400.00"
    expect site.callouts_used() == 2
  })
}

test "a crew that began with another fault keeps the last callout, whoever of them reports first" {
  release = shift().as_release()
  (first, last) = each((shift(), release), (release, shift()))
  drive = morning_on("2026-03-02", "drive")
  with_readme_site(site => {
    _ = report(site.max, repair_on("2026-01-12", "light"))
    _ = report(site.max, first)
    id = report(site.noa, drive).text_at("id")
    expect billed(report(site.mia, last)).ends_with("150.00 0.00 0.00")
    expect billed(site.show(id)) == "chargeable no_callouts_left 0.00 0.00 150.00"
  })
}

test "a whole crew is chargeable when no callout is left" {
  with_readme_site(site => {
    _ = report(site.max, repair_on("2026-01-12", "drive"))
    _ = report(site.max, repair_on("2026-01-13", "light"))
    (a, b) = site.replace_motor()
    expect billed(a) == "chargeable no_callouts_left 0.00 0.00 150.00"
    expect billed(b) == "chargeable no_callouts_left 0.00 0.00 950.00"
  })
}

test "each of a crew's reports has its own weekend surcharge" {
  with_readme_site(site => {
    (a, b) = site.replace_motor("03-07")
    expect billed(a) == "included callout_used 150.00 0.00 50.00"
    expect billed(b) == "included same_callout 550.00 0.00 450.00"
  })
}

test "repairs that overlap through another are one job" {
  with_readme_site(site => {
    a = report(site.max, shift())
    b = report(site.mia, shift(from: "09:30", to: "12:00"))
    c = report(site.noa, shift(from: "10:30", to: "11:00"))
    expect billed(a) == "included callout_used 150.00 0.00 0.00"
    expect billed(b) == "included same_callout 300.00 0.00 0.00"
    expect billed(c) == "included same_callout 100.00 0.00 0.00"
  })
}

test "times that only touch are two jobs" {
  with_readme_site(site => {
    _ = report(site.max, shift())
    expect billed(report(site.mia, shift(from: "10:00", to: "11:00")))
      == "free_return fault_not_fixed 0.00 150.00 0.00"
  })
}

test "a crew that comes back is free" {
  with_readme_site(site => {
    _ = site.replace_motor()
    (a, b) = site.replace_motor("03-09")
    expect billed(a) == "free_return fault_not_fixed 0.00 150.00 0.00"
    expect billed(b) == "free_return fault_not_fixed 0.00 950.00 0.00"
    expect site.callouts_used() == 1
  })
}

test "coming back with a part is free, however far the elevator has run meanwhile" {
  later = Draft { ..shift("03-23"), failed_at: shift().failed_at, trip_counter: 15_000 }
  with_readme_site(site => {
    _ = report(site.max, shift())
    expect billed(report(site.max, later.with_motor()))
      == "free_return fault_not_fixed 0.00 950.00 0.00"
    expect site.callouts_used() == 1
  })
}

test "a crew shares its callout though one of them misreads the trip counter" {
  (first, second) = each((48_120, 481_200), (481_200, 48_120))
  with_readme_site(site => {
    _ = report(site.max, Draft { ..shift(), trip_counter: first })
    expect billed(report(site.mia, Draft { ..shift(), trip_counter: second }))
      == "included same_callout 150.00 0.00 0.00"
  })
}

test "the callout passes to a colleague when a report is withdrawn" {
  with_readme_site(site => {
    (a, b) = site.replace_motor()
    reply = withdraw(site.sabine, a.text_at("id"))
    expect reply.int_at("changes.size") == 2
    expect reply.text_at("changes.0.visit") == a.text_at("id")
    expect reply.json_at("changes.0.after") == "null"
    expect reply.text_at("changes.1.visit") == b.text_at("id")
    expect billed(reply, "changes.1.before") == "included same_callout 550.00 0.00 400.00"
    expect billed(reply, "changes.1.after") == "included callout_used 550.00 0.00 400.00"
    expect site.callouts_used() == 1
  })
}

test "the callout passes to a colleague when a report is corrected to damage" {
  with_readme_site(site => {
    (a, _) = site.replace_motor()
    reply = rediagnose(site.sabine, a.text_at("id"), "belt", :misuse)
    expect billed(reply, "changes.0.after") == "chargeable damage 0.00 0.00 150.00"
    expect billed(reply, "changes.1.after") == "included callout_used 550.00 0.00 400.00"
  })
}

test "a crew that reports at the same moment uses one callout" (lags: [scenes.Lag; 3]) {
  set_time_limit(120s)
  with_readme_site(site => {
    mechanics = [site.max, site.mia, site.noa]
    replies = scenes.race(lags, i => report(mechanics[i], shift().with_motor()))
    bills = replies.map(reply => billed(reply))
    expect bills.count(it => it == "included callout_used 550.00 0.00 400.00") == 1
    expect bills.count(it => it == "included same_callout 550.00 0.00 400.00") == 2
    expect site.callouts_used() == 1
  })
}

test "new damage doesn't make a colleague's report a free return" {
  damage = morning_on("2026-03-09", "doors").caused_by(:misuse)
  lock = morning_on("2026-03-09", "lock", "09:30", "10:30").with_motor()
  with_readme_site(site => {
    expect report(site.max, morning_on("2026-03-02", "belt")).status() == 201
    expect billed(report(site.max, damage)) == "chargeable damage 0.00 0.00 150.00"
    expect billed(report(site.mia, lock)) == "included callout_used 550.00 0.00 400.00"
  })
}

test "one job uses two callouts until each of its crew's reports is corrected" {
  with_readme_site(site => {
    (first, second) = site.replace_motor()
    (a, b) = (first.text_at("id"), second.text_at("id"))
    expect rediagnose(site.sabine, a, "lock", :wear).status() == 201
    expect billed(site.show(a)) == "included callout_used 150.00 0.00 0.00"
    expect billed(site.show(b)) == "included callout_used 550.00 0.00 400.00"
    expect site.callouts_used() == 2

    expect rediagnose(site.sabine, b, "lock", :wear).status() == 201
    expect billed(site.show(b)) == "included same_callout 550.00 0.00 400.00"
    expect site.show(b).text_at("charge.episode") == a and site.callouts_used() == 1
  })
}

test "work that two colleagues both announce waits twice, and the spare one never lapses" {
  with_readme_site(site => {
    a = report(site.max, shift().leaving_work()).text_at("id")
    b = report(site.mia, shift().leaving_work()).text_at("id")
    expect waiting_in(site.ann.get("/follow-ups")) == [a, b]
    expect report(site.max, follow_up_on("2026-03-09", a)).status() == 201
    expect waiting_in(site.ann.get("/follow-ups")) == [b]
    expect billed(report(site.max, follow_up_on("2026-12-01", b).with_motor()))
      == "included same_callout 550.00 0.00 400.00"
  })
}

// NOTES.md gives this as the limit of the rule on who reports first. Mending it would alter old
// bills.
test "who reports first can matter if one of two colleagues on damage follows it up mid-job" {
  (is_announcer_first, reason) = each((true, "callout_used"), (false, "same_callout"))
  misuse = morning_on("2026-03-02", "doors").caused_by(:misuse)
  with_readme_site(site => {
    if not is_announcer_first { expect report(site.mia, misuse).status() == 201 }
    a = report(site.max, misuse.leaving_work()).text_at("id")
    if is_announcer_first { expect report(site.mia, misuse).status() == 201 }
    expect report(site.max, follow_up_on("2026-03-02", a, "10:00", "13:00")).status() == 201
    expect report(site.noa, morning_on("2026-03-02", "lock", "09:00", "12:00")).status() == 201
    expect report(site.mia, shift(from: "10:00", to: "11:00")).text_at("charge.reason") == reason
  })
}
