// The routes for an elevator's contract years.
import error
import json { Json }
import time { Date }
import server/http { Created, Reply, Request, Response }
import server/private_rows { Private }
import server/verbs { Verbs }
import /src/access { Supervisor }
import /src/contract { Contract, Coverage, StartDate }
import /src/episodes { Trips }
import /src/names { Code }
import /src/state { database }

pub fn add_routes(edit router: http.Router<Text>) {
  router.write("POST /elevators/:elevator/contracts", add)
  router.write("DELETE /elevators/:elevator/contracts/:starts_on", remove)
}

data NewContract is Json { plan: Code, starts_on: StartDate, trips_per_year: Trips }

data YearView is Json {
  starts_on: Date,
  renews_on: Date,
  plan: Text,
  coverage: Coverage,
  trips_per_year: Int,
  allowance: Int,
}

fn year_view(year: Contract) -> YearView {
  YearView {
    starts_on: year.starts_on,
    renews_on: contract.renewal_date(year.starts_on),
    plan: year.plan.name,
    coverage: year.plan.coverage,
    trips_per_year: year.trips_per_year,
    allowance: year.allowance(),
  }
}

fn add(supervisor: Supervisor, request: Request, elevator: Code, new: NewContract) -> Response {
  database.write(request, supervisor.caller, (state, _) => {
    _ = access.viewer_for(state, supervisor.caller, elevator)
    plan = error.check_field("plan", state.plans.get(new.plan), "isn't a plan")
    if state.contracts_overlapping(elevator, new.starts_on) > 0 {
      fail error.conflict("the elevator has a contract for part of that year", code: "overlap")
    }

    year = Contract { starts_on: new.starts_on, plan, trips_per_year: new.trips_per_year }
    state.contracts.insert((elevator, new.starts_on), Private(elevator, year))
    Created(year_view(year)).respond()
  })
}

fn remove(supervisor: Supervisor, request: Request, elevator: Code, starts_on: Date) -> Response {
  database.write(request, supervisor.caller, (state, _) => {
    if not state.contracts.has((elevator, starts_on)) { fail error.not_found() }
    state.contracts.remove((elevator, starts_on))
    http.empty(204)
  })
}
