// Reports at an elevator that needs order numbers.
import json
import server/scenarios { Reply, TestClient }
import ./scenes { Draft, FollowUpDraft, Site, billed, follow_up_on, morning_on, motor, refusal }
import ./visit { Diagnosis }

with scenarios

fn details(needs_order: Bool) -> Text {
  body = json.object().put("address", "Ring 1").put("manager", scenes.member_id("ann"))
  body.put("needs_order", needs_order).finish()
}

// README's site, with two callouts for 2026 and no other contract. The doors, the drive and the
// light are unrelated.
fn with_elevator(needs_order: Bool = true, scene: fn(Site)) {
  scenes.with_readme_site(site => {
    expect site.sabine.delete("/elevators/e1/contracts/2027-01-01").status() == 204
    for code in ["drive", "light"] {
      expect scenes.add_component(site.sabine, code).status() == 201
    }

    if needs_order {
      expect site.sabine.put("/elevators/e1", details(true)).status() == 200
    }

    scene(site)
  })
}

fn with_callouts_used_up(needs_order: Bool = true, scene: fn(Site)) {
  with_elevator(needs_order, site => {
    for day in ["2026-01-05", "2026-02-16"] {
      expect billed(site.report(morning_on(day, "light"))) == included
    }

    scene(site)
  })
}

const included = "included callout_used 150.00 0.00 0.00"
const beyond_callouts = "chargeable no_callouts_left 0.00 0.00 150.00"
const march_2 = morning_on("2026-03-02", "doors")

fn Draft.numbered(self) -> Draft { Draft { ..self, order_number: "PO-4711" } }

fn Draft.send(self, mechanic: TestClient, elevator: Str = "e1") -> Reply {
  mechanic.post("/elevators/{elevator}/visits", json.encode(self))
}

fn Site.show(self, id: Str) -> Reply { @ann.get("/elevators/e1/visits/{id}") }

// All that Ann can read of what happened at e1.
fn Site.pages(self) -> List<Text> {
  paths = ["visits", "callouts", "corrections"].map(name => "/elevators/e1/{name}")
  (paths + ["/follow-ups"]).map(path => @ann.get(path).body)
}

test "a repair beyond the callouts is refused until it has a number, which is then kept" {
  repair = Draft { ..march_2, parts: [motor] }
  with_callouts_used_up(site => {
    // Even the key of a refused report isn't left behind.
    (max, before) = (site.max.with_header("idempotency-key", "march-2"), site.pages())
    expect refusal(repair.send(max)) == "409 order_needed"
    expect site.pages() == before

    accepted = repair.numbered().send(max)
    expect accepted.status() == 201
    expect billed(accepted) == "chargeable no_callouts_left 0.00 0.00 950.00"

    scenarios.kill()
    scenarios.start([])
    expect site.ann.get("/elevators/e1/visits").int_at("items.size") == 3
    expect site.show(accepted.text_at("id")).text_at("order_number") == "PO-4711"
    expect site.ann.get("/elevators/e1").json_at("needs_order") == "true"
  })
}

test "a supervisor turns the need on and off, for new reports alone" {
  with_callouts_used_up(needs_order: false, site => {
    expect site.ann.get("/elevators/e1").json_at("needs_order") == "false"
    expect billed(site.report(march_2)) == beyond_callouts

    (before, next) = (site.pages(), morning_on("2026-03-03", "drive"))
    expect site.ann.put("/elevators/e1", details(true)).status() == 403
    expect site.sabine.put("/elevators/e1", details(true)).status() == 200
    expect site.pages() == before
    expect refusal(site.report(next)) == "409 order_needed"

    expect site.sabine.put("/elevators/e1", `{"address":"Ring 1"}`).json_at("needs_order")
      == "false"
    expect site.report(next).status() == 201
  })
}

test "a free return, damage and a visit without a contract need no number" {
  misuse = Diagnosis { component: "drive", cause: :misuse }
  with_callouts_used_up(site => {
    expect billed(site.report(march_2.numbered())) == beyond_callouts
    expect billed(site.report(morning_on("2026-03-09", "doors")))
      == "free_return fault_not_fixed 0.00 150.00 0.00"
    expect billed(site.report(Draft { ..morning_on("2026-03-10", "drive"), diagnosis: misuse }))
      == "chargeable damage 0.00 0.00 150.00"
    expect billed(site.report(morning_on("2027-01-05", "doors")))
      == "chargeable no_contract 0.00 0.00 150.00"
  })
}

test "colleagues and follow-ups each give the number themselves" {
  with_callouts_used_up(site => {
    a = site.report(Draft { ..march_2.numbered(), work_left: "Motor ordered" }).text_at("id")
    colleague = morning_on("2026-03-02", "doors", "09:30", "10:30")
    (fitting, before) = (follow_up_on("2026-03-09", a), site.pages())
    expect refusal(colleague.send(site.sabine)) == "409 order_needed"
    expect refusal(fitting.send(site.max)) == "409 order_needed"
    expect refusal(fitting.leaving_work().send(site.max)) == "409 order_needed"
    expect site.show(a).text_at("follow_up") == "open" and site.pages() == before

    expect billed(colleague.numbered().send(site.sabine)) == beyond_callouts
    expect billed(FollowUpDraft { ..fitting, order_number: "PO-4711" }.send(site.max))
      == beyond_callouts
    expect site.show(a).text_at("follow_up") == "done"
  })
}

test "a late report may take the callout of a visit that has no number" {
  with_elevator(site => {
    expect billed(site.report(morning_on("2026-02-16", "light"))) == included
    a = site.report(march_2)
    expect billed(a) == included
    expect billed(site.report(morning_on("2026-01-05", "light"))) == included

    shown = site.show(a.text_at("id"))
    expect billed(shown) == beyond_callouts and not shown.contains("order_number")
  })
}

test "a withdrawal, a correction and a new contract may each charge a visit that has no number" {
  misuse = Diagnosis { component: "drive", cause: :misuse }
  with_callouts_used_up(site => {
    first = site.report(march_2.numbered()).text_at("id")
    back = site.report(morning_on("2026-03-09", "doors")).text_at("id")
    expect scenes.withdraw(site.sabine, first).status() == 201

    damage =
      site.report(Draft { ..morning_on("2026-03-10", "drive"), diagnosis: misuse }).text_at("id")
    expect scenes.rediagnose(site.sabine, "e1", damage, "drive", :wear).status() == 201

    expect site.sabine.delete("/elevators/e1/contracts/2026-01-01").status() == 204
    uncovered = site.report(morning_on("2026-06-01", "doors")).text_at("id")
    expect scenes.add_contract(site.sabine, "e1", "2026-01-01").status() == 201
    for id in [back, damage, uncovered] { expect billed(site.show(id)) == beyond_callouts }
  })
}

test "an included report may have a number, and the other refusals come first" {
  with_elevator(site => {
    first = site.report(Draft { ..morning_on("2026-01-05", "light"), order_number: "PO-1" })
    expect billed(first) == included and first.text_at("order_number") == "PO-1"
    expect billed(site.report(morning_on("2026-02-16", "light"))) == included
    expect site.report(Draft { ..march_2, order_number: "" }).status() == 400
    expect refusal(site.report(morning_on("2026-03-02", "doors", "10:00", "09:00")))
      == "400 bad_times"

    a = site.report(march_2.numbered()).text_at("id")
    expect refusal(site.report(march_2)) == "409 already_reported"
    expect refusal(follow_up_on("2026-03-09", a).send(site.max)) == "409 no_follow_up"
  })
}

test "a report that freed a passenger needs no number, but its colleague and its follow-up do" {
  with_callouts_used_up(site => {
    expect billed(site.report(morning_on("2026-02-23", "drive").as_release()))
      == "included passenger_release 150.00 0.00 0.00"

    freed_at = march_2.started_at + 30m
    both =
      site.report(Draft { ..march_2, passenger_freed_at: freed_at, work_left: "Motor ordered" })
    expect billed(both) == "chargeable no_callouts_left 100.00 0.00 50.00"
    expect refusal(march_2.send(site.sabine)) == "409 order_needed"
    expect refusal(follow_up_on("2026-03-09", both.text_at("id")).send(site.max))
      == "409 order_needed"
  })
}
