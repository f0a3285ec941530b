// Fills elevators to their quotas of reports on the built server, as a scene would take too long.
import exec
import json
import settings
import tasks
import time
import web

const password = "a long password"

type Kind = repair | release | both

// Starts the server, and waits until it says that it's ready.
fn start() -> exec.Child {
  program = settings.program("PROGRAM") else panic("PROGRAM isn't set")
  options = exec.Start {
    output: :pipe,
    env: [
      exec.Variable { name: "SUPERVISOR_NAME", value: "sabine" },
      exec.Variable { name: "SUPERVISOR_PASSWORD", value: password },
    ],
    overrides: exec.any_environment(),
  }

  :started(server) = exec.start(program, options) else panic("the server didn't start")
  if Exec.stream(server, :output)?.next() is none { panic("the server didn't start") }
  server
}

fn post(api: web.Client, path: Url, body: json.Whole) { _ = api.post_json<json.Tree>(path, body) }

// Reports a visit in that hour of 2026.
fn send(api: web.Client, elevator: Str, hour: Int, kind: Kind) -> web.Response {
  started_at =
    (time.parse("2026-01-01T00:00:00+01:00") else panic("that's a timestamp")) + 1h * hour
  freed_at: Moment? = if kind is :repair { none } else { started_at + 10m }
  body = json.object()
    .put("failed_at", started_at)
    .put("started_at", started_at)
    .put("finished_at", started_at + 1h)
    .put("trip_counter", 1_000)
    .put("symptoms", "Stuck")
    .put("passenger_freed_at", freed_at)
    .put("release_only", kind is :release)
    .object("diagnosis", json.object().put("component", "doors").put("cause", "wear"))
    .finish()
  request = web.Request { method: "POST", body: :json(body) }
  :response(reply) = api.send("/elevators/{elevator}/visits", request) else panic("no reply came")
  reply
}

// Returns the visit's id, or none if the elevator is full.
fn report(api: web.Client, elevator: Str, hour: Int, kind: Kind) -> Text? {
  reply = send(api, elevator, hour, kind)
  if reply.status == 201 { return reply.json().at("id").text() }
  check(
    reply.status == 409 and reply.text().contains("This elevator has too many visits."),
    "a report is refused only by the quota",
  )
  none
}

fn check(holds: Bool, rule: Literal) {
  if not holds { panic("this is false: {rule}") }
}

// Adds an elevator with 2,000 repairs, and returns their ids.
fn add_full_elevator(api: web.Client, elevator: Str) -> List<Text> {
  post(api, "/elevators", json.object().put("code", elevator).put("address", "Ring 1").finish())
  List.filled_by(
    2_000,
    hour => report(api, elevator, hour, :repair) else panic("it's full too soon"),
  )
}

fn withdrawals_make_room(api: web.Client) {
  ids = add_full_elevator(api, "e1")
  check(report(api, "e1", 2_000, :repair) is none, "the 2,001st repair is refused")
  post(api, "/elevators/e1/visits/{ids[0]}/withdrawal", `{"explanation":"Twice"}`)
  check(report(api, "e1", 2_000, :repair) is not none, "a withdrawal makes room")
  check(report(api, "e1", 2_001, :repair) is none, "a withdrawal makes room for only one")

  post(api, "/elevators/e1/visits/{ids[1]}/withdrawal", `{"explanation":"Twice"}`)
  raced = tasks.map_index(8, i => report(api, "e1", 2_001 + i, :repair))
  check(raced.count(id => id is not none) == 1, "one of several at once gets the last place")
}

fn releases_have_extra_room(api: web.Client) {
  _ = add_full_elevator(api, "e2")
  check(report(api, "e2", 2_000, :release) is not none, "a release alone has room")
  check(report(api, "e2", 2_001, :both) is not none, "a release with a repair has room")
  for hour in 2_002..2_100 {
    check(report(api, "e2", hour, :release) is not none, "98 more releases have room")
  }

  for kind in Kind.all {
    check(report(api, "e2", 2_100, kind) is none, "the 2,101st is refused")
  }
}

// e2 is full by now, and hour 4,000 is outside all of its repeat windows.
fn missing_order_comes_before_quota(api: web.Client) {
  plan = `
    {"code":"bare","name":"Bare","base_callouts":0,"trips_per_extra_callout":1,
    "coverage":{"minor_parts_percent":0,"major_parts_percent":0,"weekends":false}}
    `
  post(api, "/plans", plan)
  post(
    api,
    "/elevators/e2/contracts",
    `{"plan":"bare","starts_on":"2026-01-01","trips_per_year":0}`,
  )
  details = web.Request { method: "PUT", body: :json(`{"address":"Ring 1","needs_order":true}`) }
  _ = api.request("/elevators/e2", details)
  check(
    send(api, "e2", 4_000, :repair).json().at("error").text() == "order_needed",
    "a full elevator asks for the order number first",
  )
  check(report(api, "e2", 4_000, :both) is none, "a release is refused only by the quota")
}

fn main() {
  url = settings.url("URL") else panic("URL isn't set")
  var api = web.Client { site: web.site(url) }
  server = start()
  login = json.object().put("name", "sabine").put("password", password).finish()
  token = api.post_json<json.Tree>("/login", login).at("token").text()
  api.auth = web.bearer_from_secret(token, url)
  tariff = `
    {"starts_on":"2020-01-01","repeat_window":{"days":30,"trips":10000},
    "rates":{"travel_fee":50,"hourly_rate":100,"weekend_surcharge_percent":50}}
    `
  post(api, "/tariffs", tariff)
  post(api, "/components", `{"code":"doors","name":"Doors"}`)

  withdrawals_make_room(api)
  releases_have_extra_room(api)
  missing_order_comes_before_quota(api)
  check(exec.stop(server, :term, 10s) is :exited(0), "the server stops cleanly")
}
