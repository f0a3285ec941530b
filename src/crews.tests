// Scenes in which several mechanics attend one fault.
import json
import tasks
import server/scenarios { Reply, TestClient }
import ./scenes { Draft, Site, billed, hire, motor, rediagnose, repair_on }

with scenarios

// A, B and C are mechanics. The elevator has README's plan for 2026, and so two callouts.
data Crew { site: Site, a: TestClient, b: TestClient, c: TestClient }

fn with_crew(scene: fn(Crew)) {
  scenes.with_site(site => {
    plan = scenes.basis_plan.replace("basis", "two").replace(`callouts":1`, `callouts":2`)
    expect site.sabine.post("/plans", plan).status() == 201
    expect scenes.add_contract(site.sabine, "e1", "2026-01-01", plan: "two").status() == 201
    (b, c) = (hire(site.sabine, "bea", "mechanic"), hire(site.sabine, "cem", "mechanic"))
    scene(Crew { site, a: site.max, b, c })
  })
}

// Work on a worn motor that failed at 08:00 on that day of 2026, in German winter time.
fn shift(day: Str = "03-02", from: Str = "09:00", to: Str = "10:00") -> Draft {
  scenes.morning_on("2026-{day}", "motor", from, to)
}

fn report(mechanic: TestClient, draft: Draft) -> Reply {
  mechanic.post("/elevators/e1/visits", json.encode(draft))
}

// A reports no parts, and then B the motor, both from 09:00 to 10:00.
fn Crew.replace_motor(self, day: Str = "03-02") -> (Reply, Reply) {
  (report(@a, shift(day)), report(@b, shift(day).with_motor()))
}

fn Crew.callouts_used(self) -> Int {
  @site.ann.get("/elevators/e1/callouts").int_at("years.0.used")
}

test "a second mechanic on the same job shares its callout" {
  with_crew(crew => {
    (a, b) = crew.replace_motor()
    expect billed(a) == "included callout_used 150.00 0.00 0.00"
    expect billed(b) == "included same_callout 550.00 0.00 400.00"
    expect b.text_at("charge.episode") == a.text_at("id")
    expect crew.callouts_used() == 1
  })
}

test "if the other mechanic reports first, the reasons swap and the shares stay" {
  with_crew(crew => {
    expect billed(report(crew.b, shift().with_motor()))
      == "included callout_used 550.00 0.00 400.00"
    expect billed(report(crew.a, shift())) == "included same_callout 150.00 0.00 0.00"
    expect crew.callouts_used() == 1
  })
}

test "a crew shares the last callout" {
  with_crew(crew => {
    _ = report(crew.a, repair_on("2026-01-12", "drive"))
    (a, b) = crew.replace_motor()
    expect billed(a) == "included callout_used 150.00 0.00 0.00"
    expect billed(b) == "included same_callout 550.00 0.00 400.00"
    expect crew.callouts_used() == 2
  })
}

test "a crew that began with another fault keeps the last callout, whoever of them reports first" {
  release = shift().as_release()
  (first, last) = each((shift(), release), (release, shift()))
  drive = scenes.morning_on("2026-03-02", "drive")
  with_crew(crew => {
    _ = report(crew.a, repair_on("2026-01-12", "brake"))
    _ = report(crew.a, first)
    id = report(crew.c, drive).text_at("id")
    expect billed(report(crew.b, last)).ends_with("150.00 0.00 0.00")
    expect billed(crew.site.ann.get("/elevators/e1/visits/{id}"))
      == "chargeable no_callouts_left 0.00 0.00 150.00"
  })
}

test "a whole crew is chargeable when no callout is left" {
  with_crew(crew => {
    _ = report(crew.a, repair_on("2026-01-12", "drive"))
    _ = report(crew.a, repair_on("2026-01-13", "brake"))
    (a, b) = crew.replace_motor()
    expect billed(a) == "chargeable no_callouts_left 0.00 0.00 150.00"
    expect billed(b) == "chargeable no_callouts_left 0.00 0.00 950.00"
  })
}

test "each of a crew's reports has its own weekend surcharge" {
  with_crew(crew => {
    (a, b) = crew.replace_motor("03-07")
    expect billed(a) == "included callout_used 150.00 0.00 50.00"
    expect billed(b) == "included same_callout 550.00 0.00 450.00"
  })
}

test "repairs that overlap through another are one job" {
  with_crew(crew => {
    a = report(crew.a, shift())
    b = report(crew.b, shift(from: "09:30", to: "12:00"))
    c = report(crew.c, shift(from: "10:30", to: "11:00"))
    expect billed(a) == "included callout_used 150.00 0.00 0.00"
    expect billed(b) == "included same_callout 300.00 0.00 0.00"
    expect billed(c) == "included same_callout 100.00 0.00 0.00"
  })
}

test "times that only touch are two jobs" {
  with_crew(crew => {
    _ = report(crew.a, shift())
    expect billed(report(crew.b, shift(from: "10:00", to: "11:00")))
      == "free_return fault_not_fixed 0.00 150.00 0.00"
  })
}

test "a crew that comes back is free" {
  with_crew(crew => {
    _ = crew.replace_motor()
    (a, b) = crew.replace_motor("03-09")
    expect billed(a) == "free_return fault_not_fixed 0.00 150.00 0.00"
    expect billed(b) == "free_return fault_not_fixed 0.00 950.00 0.00"
    expect crew.callouts_used() == 1
  })
}

test "coming back with a part is free, however far the elevator has run meanwhile" {
  later = Draft { ..shift("03-23"), failed_at: shift().failed_at, trip_counter: 15_000 }
  with_crew(crew => {
    _ = report(crew.a, shift())
    expect billed(report(crew.a, later.with_motor()))
      == "free_return fault_not_fixed 0.00 950.00 0.00"
    expect crew.callouts_used() == 1
  })
}

test "a crew shares its callout though one of them misreads the trip counter" {
  (first, second) = each((48_120, 481_200), (481_200, 48_120))
  with_crew(crew => {
    _ = report(crew.a, Draft { ..shift(), trip_counter: first })
    expect billed(report(crew.b, Draft { ..shift(), trip_counter: second }))
      == "included same_callout 150.00 0.00 0.00"
  })
}

test "the callout passes to a colleague when a report is withdrawn" {
  with_crew(crew => {
    (a, b) = crew.replace_motor()
    path = "/elevators/e1/visits/{a.text_at("id")}/withdrawal"
    reply = crew.site.sabine.post(path, `{"explanation":"Wrong elevator"}`)
    expect reply.int_at("changes.size") == 2
    expect reply.text_at("changes.0.visit") == a.text_at("id")
    expect reply.json_at("changes.0.after") == "null"
    expect reply.text_at("changes.1.visit") == b.text_at("id")
    expect billed(reply, "changes.1.before") == "included same_callout 550.00 0.00 400.00"
    expect billed(reply, "changes.1.after") == "included callout_used 550.00 0.00 400.00"
    expect crew.callouts_used() == 1
  })
}

test "the callout passes to a colleague when a report is corrected to damage" {
  with_crew(crew => {
    (a, _) = crew.replace_motor()
    reply = rediagnose(crew.site.sabine, "e1", a.text_at("id"), "motor", :misuse)
    expect billed(reply, "changes.0.after") == "chargeable damage 0.00 0.00 150.00"
    expect billed(reply, "changes.1.after") == "included callout_used 550.00 0.00 400.00"
  })
}

test "a crew that reports at the same moment uses one callout" (lags: [scenes.Lag; 3]) {
  set_time_limit(120s)
  with_crew(crew => {
    mechanics = [crew.a, crew.b, crew.c]
    replies = scenes.race(lags, i => report(mechanics[i], shift().with_motor()))
    bills = replies.map(reply => billed(reply))
    expect bills.count(it => it == "included callout_used 550.00 0.00 400.00") == 1
    expect bills.count(it => it == "included same_callout 550.00 0.00 400.00") == 2
    expect crew.callouts_used() == 1
  })
}

test "new damage doesn't make a colleague's report a free return" {
  damage = scenes.morning_on("2026-03-09", "doors").caused_by(:misuse)
  lock = scenes.morning_on("2026-03-09", "lock", "09:30", "10:30").with_motor()
  scenes.with_readme_site(site => {
    expect site.report(scenes.morning_on("2026-03-02", "belt")).status() == 201
    expect billed(site.report(damage)) == "chargeable damage 0.00 0.00 150.00"
    expect billed(report(hire(site.sabine, "bea", "mechanic"), lock))
      == "included callout_used 550.00 0.00 400.00"
  })
}
