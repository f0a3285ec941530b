// Scenes in which several mechanics attend one fault.
import json
import server/scenarios { Reply, TestClient }
import ./samples
import ./scenes { Draft, Site, billed, hire, motor }
import ./visit { Diagnosis }

with scenarios

// A, B and C are mechanics. The elevator has README's plan for 2026, and so two callouts.
data Crew { site: Site, a: TestClient, b: TestClient, c: TestClient }

fn with_crew(scene: fn(Crew)) {
  scenes.with_site(site => {
    plan = scenes.basis_plan.replace("basis", "two").replace(`callouts":1`, `callouts":2`)
    expect site.sabine.post("/plans", plan).status() == 201
    expect scenes.add_contract(site.sabine, "e1", "2026-01-01", plan: "two").status() == 201
    (b, c) = (hire(site.sabine, "bea", "mechanic"), hire(site.sabine, "cem", "mechanic"))
    scene(Crew { site, a: site.max, b, c })
  })
}

// Work on a worn motor that failed at 08:00 on that day of 2026, in German winter time.
fn shift(day: Str = "03-02", from: Str = "09:00", to: Str = "10:00") -> Draft {
  Draft {
    failed_at: samples.at("2026-{day}T08:00:00+01:00"),
    started_at: samples.at("2026-{day}T{from}:00+01:00"),
    finished_at: samples.at("2026-{day}T{to}:00+01:00"),
    diagnosis: Diagnosis { component: "motor", cause: :wear },
    trip_counter: 1_000,
  }
}

fn with_motor(draft: Draft) -> Draft { Draft { ..draft, parts: [motor] } }

fn report(mechanic: TestClient, draft: Draft) -> Reply {
  mechanic.post("/elevators/e1/visits", json.encode(draft))
}

// A reports no parts, and then B the motor, both from 09:00 to 10:00.
fn Crew.replace_motor(self, day: Str = "03-02") -> (Reply, Reply) {
  (report(@a, shift(day)), report(@b, with_motor(shift(day))))
}

fn Crew.callouts_used(self) -> Int {
  @site.ann.get("/elevators/e1/callouts").int_at("years.0.used")
}

test "a second mechanic on the same job shares its callout" {
  with_crew(crew => {
    (a, b) = crew.replace_motor()
    expect billed(a) == "included callout_used 150.00 0.00 0.00"
    expect billed(b) == "included same_callout 550.00 0.00 400.00"
    expect b.text_at("charge.episode") == a.text_at("id")
    expect crew.callouts_used() == 1
  })
}

test "if the other mechanic reports first, the reasons swap and the shares stay" {
  with_crew(crew => {
    expect billed(report(crew.b, with_motor(shift()))) == "included callout_used 550.00 0.00 400.00"
    expect billed(report(crew.a, shift())) == "included same_callout 150.00 0.00 0.00"
    expect crew.callouts_used() == 1
  })
}
