// Tests of the server as a whole. Those of each route are beside it, in routes/.
import tasks
import server/access_test { Customer }
import server/request_search
import server/scenarios { Reply, TestClient, kill, start }
import server/two_worlds
import ./diagnosis { Cause }
import ./scenes {
  Site, announcing, follow_up_on, hire, log_in, member_id, rediagnose, repair_on, report, sign_up,
  with_site, withdraw,
}

fn report_once(site: Site, i: Int) -> Reply {
  max = site.max.with_header("idempotency-key", "key-{i}")
  report(max, repair_on("2027-02-0{i + 1}", "belt"))
}

test "whatever fails, an acknowledged report is kept and a retry doesn't save it twice"
    with scenarios {
  set_time_limit(5m)
  with_site(site => {
    replies = simulate(() => tasks.map_index(3, i => report_once(site, i)))
    saved = site.ann.get("/elevators/e1/visits")
    for reply in replies {
      if reply.end is :status(201) { expect saved.contains(reply.text_at("id")) }
    }

    for i in 0..3 { expect report_once(site, i).status() == 201 }
    expect site.ann.get("/elevators/e1/visits").int_at("items.size") == 3
    expect site.callouts_used() == 1
  })
}

test "charges, callouts and corrections are the same after a crash" with scenarios {
  with_site(site => {
    id = report(site.max, repair_on("2027-02-01", "belt")).text_at("id")
    expect rediagnose(site.sabine, id, "belt", :misuse).status() == 201
    paths = ["visits", "callouts", "corrections"].map(name => "/elevators/e1/{name}")
    before = paths.map(path => site.ann.get(path).body)

    kill()
    start([])
    expect paths.map(path => site.ann.get(path).body) == before
  })
}

fn with_staff(scene: fn()) {
  scenes.with_server(() => {
    sabine = log_in("sabine")
    scenes.add_catalog(sabine)
    _ = hire(sabine, "max", "mechanic")
    scene()
  })
}

// A customer is a building manager, with an elevator that has a contract, visits and corrections.
fn set_up_customer(name: Str) -> Customer {
  (sabine, max, manager) = (log_in("sabine"), log_in("max"), sign_up(name))
  code = "lift-{name}"
  expect scenes.add_elevator(sabine, code, member_id(name)).status() == 201
  expect scenes.add_component(sabine, "lock-{name}", "doors").status() == 201
  plan = scenes.basis_plan.replace("basis", name).replace("Basis", "Plan for {name}")
  expect sabine.post("/plans", plan).status() == 201
  expect scenes.add_contract(sabine, code, "2027-01-01", plan: name).status() == 201
  expect scenes.add_contract(sabine, code, "2028-01-01").status() == 201
  expect sabine.delete("/elevators/{code}/contracts/2028-01-01").status() == 204
  ids = Cause.all.map(cause => {
    var draft = repair_on("2027-02-1{Int(cause)}", "belt", cause)
    draft.symptoms = "Stuck, says {name}"
    draft.work_left = "Motor ordered for {name}"
    draft.order_number = "Order of {name}"
    draft.trip_counter_at_finish = 500
    draft.parts = [scenes.motor, scenes.motor]
    draft.passenger_freed_at = draft.started_at + 10m
    report(max, draft, code).text_at("id")
  })

  expect rediagnose(sabine, ids[0], "motor", :wear, code).status() == 201
  expect withdraw(sabine, ids[1], code).status() == 201

  fitting = follow_up_on("2027-02-20", ids[2]).with_motor().leaving_work()
  expect report(max, fitting, code).status() == 201
  expect scenes.cancel_follow_up(sabine, ids[3], code).status() == 201

  spare = log_in(name)
  Customer {
    people: [manager],
    staff: [sabine, max],
    staff_only: ["/members/*", "/components", "/tariffs", "/plans", "POST PUT DELETE /elevators/*"],
    leavers: [(spare, spare.new_request("POST", "/logout", ""))],
  }
}

test "each route keeps building managers apart" with scenarios {
  set_time_limit(10m)
  access_test.run(with_staff, set_up_customer)
}

test "a building manager can't tell that another's elevator exists" with scenarios {
  set_time_limit(5m)
  two_worlds.run(with_staff, worlds => {
    (sabine, ann, bo) = (log_in("sabine"), sign_up("ann"), sign_up("bo"))
    ann_id = member_id("ann")
    _ = add_serviced_elevator(sabine, "e2", member_id("bo"))
    visit = worlds.secretly(
      owner: ann,
      outsiders: [bo, scenarios.anonymous()],
      () => add_serviced_elevator(sabine, "e1", ann_id),
    )

    pages = ["", "/callouts", "/corrections", "/visits", "/visits/{visit.text_at("id")}"]
    for code in ["e1", "e2"] {
      worlds.also_get(pages.map(page => "/elevators/{code}{page}"))
    }

    worlds.also_get(["/elevators?limit=1", "/elevators/e2/visits?from={visit.text_at("id")}"])
    worlds.also_get(
      ["", "?limit=1", "?from=e1.{visit.text_at("id")}"].map(query => "/follow-ups{query}")
    )
  })
}

// Gives it a contract and a corrected visit that left work, and returns the reply to its report.
fn add_serviced_elevator(supervisor: TestClient, code: Str, manager_id: Str) -> Reply {
  expect scenes.add_elevator(supervisor, code, manager_id).status() == 201
  expect scenes.add_contract(supervisor, code, "2027-01-01").status() == 201
  draft = announcing("2027-02-01")
  visit = report(supervisor, draft, code)
  expect rediagnose(supervisor, visit.text_at("id"), "motor", :wear, code).status() == 201
  visit
}

test "no sequence of requests breaks a rule" (seed: request_search.Seed) with scenarios {
  set_time_limit(10m)
  request_search.run(with_staff, seed, set_up_customer)
}
