// Fills one elevator to its quotas on the built server, with the largest reports and the slowest
// history to group: every visit is inside every other's window, and no two are related, though
// their components differ only at the bottom of the deepest tree. Fills another with one chain of
// follow-ups.
//
// It takes about two minutes. PROGRAM is the built server, PORT a free port, URL that port's
// address and DATA an empty folder.
import exec
import json
import settings
import time
import web

const visit_count = 2_100
const chain_size = 2_000
const password = "a long password"

// Starts the server, and waits until it says that it's ready.
fn start() -> exec.Child {
  program = settings.program("PROGRAM") else panic("PROGRAM isn't set")
  options = exec.Start {
    output: :pipe,
    env: [
      exec.Variable { name: "SUPERVISOR_NAME", value: "sabine" },
      exec.Variable { name: "SUPERVISOR_PASSWORD", value: password },
    ],
    overrides: exec.any_environment(),
  }

  :started(server) = exec.start(program, options) else panic("the server didn't start")
  if Exec.stream(server, :output)?.next() is none { panic("the server didn't start") }
  server
}

fn post(api: web.Client, path: Url, body: json.Whole) -> json.Tree {
  api.post_json<json.Tree>(path, body)
}

fn add_component(api: web.Client, name: Str, parent: Text?) -> Text {
  code = name.pad_start(40, '_')
  _ = post(
    api,
    "/components",
    json.object().put("code", code).put("name", name).put("parent", parent).finish(),
  )
  code
}

fn add_elevator(api: web.Client) {
  tariff = `
    {"starts_on":"2020-01-01","repeat_window":{"days":3650,"trips":1000000000},
    "rates":{"travel_fee":1000000,"hourly_rate":1000000,"weekend_surcharge_percent":100}}
    `
  plan = `
    {"code":"full","name":"Full","base_callouts":1000,"trips_per_extra_callout":1,
    "coverage":{"minor_parts_percent":99,"major_parts_percent":33,"weekends":true}}
    `
  _ = post(api, "/tariffs", tariff)
  _ = post(api, "/plans", plan)
  _ = post(api, "/elevators", `{"code":"e1","address":"Ring 1","needs_order":true}`)
  for year in 1821..=2020 {
    body =
      json.object().put("plan", "full").put("starts_on", "{year}-01-01").put("trips_per_year", 0)
    _ = post(api, "/elevators/e1/contracts", body.finish())
  }
}

data Part is json.Json {
  name: Text,
  class: Text = "major",
  quantity: Int = 1_000,
  unit_price: Int = 1_000_000,
}

const failed_at = time.parse("2020-01-01T00:00:00Z") else panic("that's a timestamp")

// What every report has.
fn largest_work(number: Int) -> json.Writer {
  json.object()
    .put("started_at", failed_at + 1h * number)
    .put("finished_at", failed_at + 1h * (number + 1))
    .put("trip_counter", 1_000_000_000)
    .put("trip_counter_at_finish", 1_000_000_000)
    .put("symptoms", "s".repeat(4_000))
    .put("parts", List.filled(50, Part { name: "p".repeat(200) }))
    .put("work_left", "w".repeat(4_000))
    .put("order_number", "o".repeat(200))
}

// Reports a release and a repair, which have the larger quota. Returns the visit's id.
fn report(api: web.Client, number: Int, component: Str, elevator: Str = "e1") -> Text {
  body = largest_work(number)
    .put("failed_at", failed_at)
    .put("passenger_freed_at", failed_at + 1h * number + 10m)
    .object("diagnosis", json.object().put("component", component).put("cause", "wear"))
  post(api, "/elevators/{elevator}/visits", body.finish()).at("id").text()
}

// Fills e0 with one chain and corrects it. Returns the id of its last visit.
fn add_chain(api: web.Client, component: Str) -> Text {
  _ = post(api, "/elevators", `{"code":"e0","address":"Ring 2"}`)
  first = report(api, 0, component, "e0")
  var last = copy first
  for number in 1..chain_size {
    body = largest_work(number).put("follows", last)
    last = post(api, "/elevators/e0/visits", body.finish()).at("id").text()
  }

  correction = json.object()
    .put("explanation", "A bad batch")
    .object(
      "diagnosis",
      json.object().put("component", component).put("cause", "manufacturing_defect"),
    )
  corrected = post(api, "/elevators/e0/visits/{first}/corrections", correction.finish())
  if corrected.at("changes").item(chain_size - 1).at("visit").text() != last {
    panic("the chain wasn't corrected")
  }

  last
}

fn main() {
  url = settings.url("URL") else panic("URL isn't set")
  var api = web.Client { site: web.site(url) }, server = start()
  login = json.object().put("name", "sabine").put("password", password).finish()
  api.auth = web.bearer_from_secret(post(api, "/login", login).at("token").text(), url)
  add_elevator(api)

  var trunk: Text? = none, ids = List<Text>()
  for level in 1..=10 { trunk = add_component(api, "trunk{level}", trunk) }
  for number in 0..visit_count {
    branch = add_component(api, "branch{number}", trunk)
    ids.push(report(api, number, add_component(api, "leaf{number}", branch)))
  }

  // The first visit's callout passes to the 1,001st.
  withdrawn = post(api, "/elevators/e1/visits/{ids[0]}/withdrawal", `{"explanation":"Twice"}`)
  if withdrawn.at("changes").item(1).at("visit").text() != ids[1_000] {
    panic("the callout didn't pass on")
  }

  last_of_chain = add_chain(api, add_component(api, "chained", trunk))
  _ = post(api, "/elevators/e1/visits/{ids[1]}/follow-up/cancellation", `{"explanation":"No need"}`)

  _ = exec.stop(server, :kill, 0s)
  server = start()
  page = api.get_json<json.Tree>("/elevators/e1/visits?limit=200")
  if page.at("next").text() != ids[201] { panic("visits are lost") }
  callouts = api.get_json<json.Tree>("/elevators/e1/callouts")
  if callouts.at("years").item(199).at("used").int() != 1_000 { panic("callouts are lost") }
  waiting = api.get_json<json.Tree>("/follow-ups?limit=200")
  if waiting.at("items").item(0).at("visit").text() != last_of_chain
      or waiting.at("items").item(199).at("visit").text() != ids[200] {
    panic("the waiting list is wrong")
  }

  if exec.stop(server, :term, 10s) is not :exited(0) { panic("the server didn't stop cleanly") }
}
