// The routes for what the maker sells: tariffs and maintenance plans.
import error
import json { Json }
import time { Date }
import server/http { Created, Reply, Request, Response }
import server/verbs { Verbs }
import /src/access { Mechanic, Supervisor }
import /src/contract { BaseCallouts, Coverage, Plan, TripsPerCallout }
import /src/names { Code, Name }
import /src/repeat_window { RepeatWindow }
import /src/state { database }
import /src/tariff { Tariff }
import /src/work { Rates }
import ./paging { Page, Wanted }

pub fn add_routes(edit router: http.Router<Text>) {
  router.read("GET /tariffs", list_tariffs)
  router.write("POST /tariffs", set_tariff)
  router.read("GET /plans", list_plans)
  router.write("POST /plans", add_plan)
}

data DatedTariff is Json { starts_on: Date, rates: Rates, repeat_window: RepeatWindow }

fn list_tariffs(_: Mechanic, request: Request, wanted: Wanted) -> Page<DatedTariff> {
  database.read(request, state => {
    paging.reply(state.tariffs.all().page(wanted.from, wanted.limit, (starts_on, row) => {
      DatedTariff { starts_on, rates: row.rates, repeat_window: row.repeat_window }
    }))
  })
}

// This replaces a tariff that starts on the same day, so that a mistake can be put right.
fn set_tariff(supervisor: Supervisor, request: Request, new: DatedTariff) -> Response {
  database.write(request, supervisor.caller, (state, _) => {
    state.tariffs.put(new.starts_on, Tariff { rates: new.rates, repeat_window: new.repeat_window })
    Created(new).respond()
  })
}

data CodedPlan is Json {
  code: Code,
  name: Name,
  base_callouts: BaseCallouts,
  trips_per_extra_callout: TripsPerCallout,
  coverage: Coverage,
}

fn plan_view(code: Str, plan: Plan) -> CodedPlan {
  Plan { name, base_callouts, trips_per_extra_callout, coverage } = plan
  CodedPlan { code, name, base_callouts, trips_per_extra_callout, coverage }
}

fn list_plans(_: Mechanic, request: Request, wanted: Wanted) -> Page<CodedPlan> {
  database.read(request, state => {
    paging.reply(state.plans.all()
      .page(wanted.from, wanted.limit, (code, plan) => { plan_view(code, plan) }))
  })
}

fn add_plan(supervisor: Supervisor, request: Request, new: CodedPlan) -> Response {
  database.write(request, supervisor.caller, (state, _) => {
    if state.plans.has(new.code) { fail error.conflict("that code is in use", code: "taken") }
    CodedPlan { code, name, base_callouts, trips_per_extra_callout, coverage } = new
    state.plans.insert(code, Plan { name, base_callouts, trips_per_extra_callout, coverage })
    Created(new).respond()
  })
}
