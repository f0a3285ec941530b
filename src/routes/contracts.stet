// The routes for an elevator's contract years and their callouts.
import error
import json { Json }
import time { Date }
import server/http { Created, Reply, Request, Response, SignedIn }
import server/private_rows { Private }
import server/verbs { Verbs }
import /src/access { Supervisor }
import /src/contract { Contract, Coverage, StartDate }
import /src/german_time
import /src/history { History }
import /src/names { Code }
import /src/repeat_window { Trips }
import /src/state { database }

pub fn add_routes(edit router: http.Router<Text>) {
  router.read("GET /elevators/:elevator/callouts", show_callouts)
  router.write("POST /elevators/:elevator/contracts", add)
  router.write("DELETE /elevators/:elevator/contracts/:starts_on", remove)
}

data NewContract is Json { plan: Code, starts_on: StartDate, trips_per_year: Trips }

data YearView is Json {
  starts_on: Date,
  renews_on: Date,
  plan: Text,
  coverage: Coverage,
  trips_per_year: Int,
  allowance: Int,
  used: Int,
  remaining: Int,
}

fn year_view(settled: History, position: Size) -> YearView {
  year = settled.contracts[position]
  used = settled.callouts_used(position)
  YearView {
    starts_on: year.starts_on,
    renews_on: contract.renewal_date(year.starts_on),
    plan: year.plan.name,
    coverage: year.plan.coverage,
    trips_per_year: year.trips_per_year,
    allowance: year.allowance(),
    used,
    remaining: year.allowance() - used,
  }
}

// `remaining` is today's contract year's, and is none if the elevator has no contract today.
data Callouts { remaining: Int?, years: List<YearView> }
Callouts is Json { writes_null = true }

fn show_callouts(caller: SignedIn<Text>, request: Request, elevator: Code) -> Callouts {
  today = german_time.date_of(Clock.now())
  database.read(request, state => {
    settled = history.load(state, access.viewer_for(state, caller, elevator))
    years = List.filled_by(settled.contracts.size, i => year_view(settled, i))
    remaining = settled.year_on(today).map(i => years[i].remaining)
    Callouts { remaining, years }
  })
}

fn add(supervisor: Supervisor, request: Request, elevator: Code, new: NewContract) -> Response {
  database.write(request, supervisor.caller, (state, _) => {
    viewer = access.viewer_for(state, supervisor.caller, elevator)
    plan = error.check_field("plan", state.plans.get(new.plan), "isn't a plan")
    if state.contracts_overlapping(elevator, new.starts_on) > 0 {
      fail error.conflict("the elevator has a contract for part of that year", code: "overlap")
    }

    year = Contract { starts_on: new.starts_on, plan, trips_per_year: new.trips_per_year }
    state.contracts.insert((elevator, new.starts_on), Private(elevator, year))
    settled = history.load(state, viewer)
    position = settled.year_on(new.starts_on) else panic("the year was just added")
    Created(year_view(settled, position)).respond()
  })
}

fn remove(supervisor: Supervisor, request: Request, elevator: Code, starts_on: Date) -> Response {
  database.write(request, supervisor.caller, (state, _) => {
    if not state.contracts.has((elevator, starts_on)) { fail error.not_found() }
    state.contracts.remove((elevator, starts_on))
    http.empty(204)
  })
}
