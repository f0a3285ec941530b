// Helpers for tests that run the real server on a simulated network, disk and clock. A scene starts
// on Monday 2027-03-01, just after 09:00 UTC.
import json
import tasks
import server/scenarios { Reply, TestClient, anonymous, as_user }
import ./diagnosis { Cause, Diagnosis }
import ./main
import ./samples
import ./work { Part }

// Runs a scene on a new server, whose first supervisor is Sabine.
pub fn with_server(scene: fn()) {
  settings = ["SUPERVISOR_NAME=sabine", "SUPERVISOR_PASSWORD=sabine password"]
  scenarios.run(main.main, settings: settings, scene)
}

pub fn sign_up(name: Str) -> TestClient {
  as_user(name).with_login(anonymous().post("/join", "name={name}&password={name}+password", :form))
}

pub fn log_in(name: Str) -> TestClient {
  as_user(name)
    .with_login(anonymous().post("/login", "name={name}&password={name}+password", :form))
}

pub fn member_id(name: Str) -> Text {
  anonymous().post("/login", "name={name}&password={name}+password", :form).text_at("id")
}

pub fn set_role(client: TestClient, id: Str, role: Str) -> Reply {
  client.put("/members/{id}/role", json.object().put("role", role).finish())
}

pub fn hire(supervisor: TestClient, name: Str, role: Str) -> TestClient {
  hired = sign_up(name)
  expect set_role(supervisor, member_id(name), role).status() == 204
  hired
}

pub fn add_component(client: TestClient, code: Str, parent: Str? = none) -> Reply {
  body = json.object().put("code", code).put("name", "The {code}").put("parent", parent)
  client.post("/components", body.finish())
}

pub const basis_plan = `
  {"code":"basis","name":"Basis","base_callouts":1,
  "trips_per_extra_callout":100000,
  "coverage":{"minor_parts_percent":100,"major_parts_percent":50,"weekends":false}}
  `

pub fn tariff_from(starts_on: Str, hourly_rate: Str) -> Text {
  template = `
    {"starts_on":"DAY","repeat_window":{"days":30,"trips":1000},
    "rates":{"travel_fee":50,"hourly_rate":RATE,"weekend_surcharge_percent":50}}
    `
  template.replace("DAY", starts_on).replace("RATE", hourly_rate)
}

pub fn add_elevator(client: TestClient, code: Str, manager_id: Str) -> Reply {
  body = json.object().put("code", code).put("address", "House {code}").put("manager", manager_id)
  client.post("/elevators", body.finish())
}

pub fn add_contract(
  client: TestClient,
  elevator: Str,
  starts_on: Str,
  trips: Int = 0,
  plan: Str = "basis",
) -> Reply {
  body = json.object().put("plan", plan).put("starts_on", starts_on).put("trips_per_year", trips)
  client.post("/elevators/{elevator}/contracts", body.finish())
}

// Adds a few components, the Basis plan, and a tariff of 50 for travel and 100 an hour.
pub fn add_catalog(supervisor: TestClient) {
  for code in ["doors", "drive", "brake"] { expect add_component(supervisor, code).status() == 201 }
  for code in ["belt", "motor"] {
    expect add_component(supervisor, code, "doors").status() == 201
  }

  expect supervisor.post("/plans", basis_plan).status() == 201
  expect supervisor.post("/tariffs", tariff_from("2026-01-01", "100")).status() == 201
}

// Sabine is a supervisor, and Max, Mia and Noa are mechanics. Ann manages the elevator e1.
pub data Site {
  sabine: TestClient,
  max: TestClient,
  mia: TestClient,
  noa: TestClient,
  ann: TestClient,
}

// On the terms of `add_catalog`, so e1 has one callout for 2027.
pub fn with_site(scene: fn(Site)) {
  with_server(() => {
    sabine = log_in("sabine")
    add_catalog(sabine)
    scene(add_site(sabine, "2027-01-01"))
  })
}

// On README's terms, so e1 has two callouts for 2026. The doors contain the operator and the lock,
// and the operator the belt, which isn't related to the lock. The drive and the light stand alone.
pub fn with_readme_site(scene: fn(Site)) {
  with_server(() => {
    sabine = log_in("sabine")
    for code in ["doors", "drive", "light"] { expect add_component(sabine, code).status() == 201 }
    for (code, parent) in [("operator", "doors"), ("lock", "doors"), ("belt", "operator")] {
      expect add_component(sabine, code, parent).status() == 201
    }

    plan = basis_plan.replace(`callouts":1`, `callouts":2`)
    tariff = tariff_from("2020-01-01", "100").replace(`trips":1000`, `trips":10000`)
    expect sabine.post("/plans", plan).status() == 201
    expect sabine.post("/tariffs", tariff).status() == 201
    scene(add_site(sabine, "2026-01-01"))
  })
}

// README's site, and the id of a visit on March 2 that left work.
pub fn with_open_follow_up(scene: fn(Site, Text)) {
  with_readme_site(site => {
    first = report(site.max, announcing("2026-03-02"))
    expect billed(first) == "included callout_used 150.00 0.00 0.00"
    scene(site, first.text_at("id"))
  })
}

fn add_site(sabine: TestClient, contract_from: Str) -> Site {
  ann = sign_up("ann")
  expect add_elevator(sabine, "e1", member_id("ann")).status() == 201
  expect add_contract(sabine, "e1", contract_from).status() == 201
  Site {
    sabine,
    max: hire(sabine, "max", "mechanic"),
    mia: hire(sabine, "mia", "mechanic"),
    noa: hire(sabine, "noa", "mechanic"),
    ann,
  }
}

// A report's body. A good one has either `follows`, or `failed_at` and `diagnosis`.
pub data Draft {
  failed_at: Moment?,
  started_at: Moment,
  finished_at: Moment,
  diagnosis: Diagnosis?,
  trip_counter: Int = 0,
  trip_counter_at_finish: Int? = none,
  symptoms: Text = "It doesn't move",
  parts: List<Part> = [],
  passenger_freed_at: Moment? = none,
  release_only: Bool = false,
  work_left: Text? = none,
  follows: Text? = none,
  order_number: Text? = none,
}

pub Draft is json.Json

pub const motor = Part { name: "Motor", class: :major, quantity: 1, unit_price: 800 }

// An hour's work, which costs 150 on a weekday and 200 on a weekend.
pub fn repair_on(day: Str, component: Str, cause: Cause = :wear) -> Draft {
  start = samples.at("{day}T10:00:00Z")
  diagnosis = Diagnosis { component, cause }
  Draft { failed_at: start - 1h, started_at: start, finished_at: start + 1h, diagnosis }
}

// The passenger is free after half of the hour.
pub fn release_on(day: Str, component: Str) -> Draft {
  draft = repair_on(day, component)
  Draft { ..draft, passenger_freed_at: draft.started_at + 30m, release_only: true }
}

// Work on a worn component that failed at 08:00 on that day, in German winter time.
pub fn morning_on(day: Str, component: Str, from: Str = "09:00", to: Str = "10:00") -> Draft {
  Draft {
    failed_at: samples.at("{day}T08:00:00+01:00"),
    started_at: samples.at("{day}T{from}:00+01:00"),
    finished_at: samples.at("{day}T{to}:00+01:00"),
    diagnosis: Diagnosis { component, cause: :wear },
    trip_counter: 1_000,
  }
}

// A repair of the belt that leaves work for a follow-up.
pub fn announcing(day: Str) -> Draft { morning_on(day, "belt").leaving_work() }

pub fn follow_up_on(day: Str, follows: Str, from: Str = "09:00", to: Str = "10:00") -> Draft {
  Draft { ..morning_on(day, "belt", from, to), failed_at: none, diagnosis: none, follows }
}

pub fn Draft.caused_by(self, cause: Cause) -> Draft {
  found = @diagnosis else panic("a follow-up has no cause of its own")
  Draft { ..self, diagnosis: Diagnosis { ..found, cause } }
}

pub fn Draft.with_motor(self) -> Draft { Draft { ..self, parts: [motor] } }

pub fn Draft.leaving_work(self) -> Draft { Draft { ..self, work_left: "Motor ordered" } }

pub fn Draft.as_release(self) -> Draft {
  Draft { ..self, passenger_freed_at: @finished_at, release_only: true }
}

pub fn report(client: TestClient, draft: Draft, elevator: Str = "e1") -> Reply {
  report_json(client, json.encode(draft), elevator)
}

// For a body that a Draft can't write, such as one with a null.
pub fn report_json(client: TestClient, body: Str, elevator: Str = "e1") -> Reply {
  client.post("/elevators/{elevator}/visits", body)
}

pub fn rediagnose(
  client: TestClient,
  id: Str,
  component: Str,
  cause: Cause,
  elevator: Str = "e1",
) -> Reply {
  diagnosis = json.object().put("component", component).put("cause", cause.name)
  body = json.object().object("diagnosis", diagnosis).put("explanation", "Photos of {elevator}")
  client.post("/elevators/{elevator}/visits/{id}/corrections", body.finish())
}

pub fn withdraw(client: TestClient, id: Str, elevator: Str = "e1") -> Reply {
  client.post("/elevators/{elevator}/visits/{id}/withdrawal", `{"explanation":"Wrong elevator"}`)
}

pub fn cancel_follow_up(client: TestClient, id: Str, elevator: Str = "e1") -> Reply {
  path = "/elevators/{elevator}/visits/{id}/follow-up/cancellation"
  client.post(path, `{"explanation":"The old motor will do"}`)
}

// A test that draws these runs hundreds of times, where one with no inputs gets some 20 orders.
pub type Lag = Int where 0 <= it <= 5

// Sends a request for each of `lags` at once, each that many milliseconds late, and varies the
// order of the server's tasks.
pub fn race(lags: [Lag], send: concurrent fn(Size) -> Reply) -> List<Reply> {
  simulate(only: [], () => tasks.map_index(lags.size, i => {
    if lags[i] > 0 { scenarios.wait(1ms * lags[i]) }
    send(i)
  }))
}

pub fn Site.show(self, id: Str) -> Reply { @ann.get("/elevators/e1/visits/{id}") }

pub fn Site.callouts_left(self) -> Int {
  @ann.get("/elevators/e1/callouts").int_at("years.0.remaining")
}

pub fn Site.callouts_used(self) -> Int { @ann.get("/elevators/e1/callouts").int_at("years.0.used") }

pub fn refusal(reply: Reply) -> Text { "{reply.status()} {reply.text_at("error")}" }

// A charge's decision and reason, and then the plan's, the manufacturer's and the customer's share.
pub fn billed(reply: Reply, path: Str = "charge") -> Text {
  words = ["decision", "reason"].map(field => reply.text_at("{path}.{field}"))
  shares = ["plan", "manufacturer", "customer"].map(payer => reply.json_at("{path}.shares.{payer}"))
  (words + shares).join(" ")
}

pub fn ids_in(page: Reply) -> List<Text> {
  List.filled_by(page.int_at("items.size"), i => page.text_at("items.{i}.id"))
}

pub fn waiting_in(page: Reply) -> List<Text> {
  List.filled_by(page.int_at("items.size"), i => page.text_at("items.{i}.visit"))
}
