// The routes that show an elevator's visits and their charges.
import error
import json { Json }
import server/http { Request, SignedIn }
import server/verbs { Verbs }
import /src/access { Viewer }
import /src/diagnosis { Diagnosis }
import /src/follow_up { Status }
import /src/history { Charge, History }
import /src/money { Amount }
import /src/names { Code }
import /src/state { State, database }
import /src/visit_cursor
import /src/work { Cost, Parts }
import ./paging { Page, Wanted }

pub fn add_routes(edit router: http.Router<Text>) {
  router.read("GET /elevators/:elevator/visits", list)
  router.read("GET /elevators/:elevator/visits/:id", show)
}

pub data VisitView {
  id: Text,
  mechanic: Text,
  failed_at: Moment,
  started_at: Moment,
  finished_at: Moment,
  trip_counter: Int,
  trip_counter_at_finish: Int?,
  symptoms: Text,
  diagnosis: Diagnosis,
  parts: Parts,
  passenger_freed: Bool,
  passenger_freed_at: Moment?,
  release_only: Bool,
  work_left: Text?,
  follow_up: Status?,
  follows: Text?,
  order_number: Text?,
  cost: Cost,
  total: Amount,
  charge: Charge,
}

pub VisitView is Json

pub fn view(state: State, viewer: Viewer, settled: History, position: Size) -> VisitView {
  entry = settled.entries[position]
  stored = state.visits.get((viewer.elevator(), entry.id)) else panic("an entry's visit is stored")
  reported = viewer.open(stored)
  VisitView {
    id: entry.id,
    mechanic: reported.mechanic,
    failed_at: reported.failed_at,
    started_at: reported.work.started_at,
    finished_at: reported.work.finished_at,
    trip_counter: reported.trip_counter,
    trip_counter_at_finish: reported.trip_counter_at_finish,
    symptoms: reported.symptoms,
    diagnosis: entry.diagnosis,
    parts: reported.work.parts,
    passenger_freed: reported.work.kind is not :repair,
    passenger_freed_at: reported.work.kind.freed_at(),
    release_only: not reported.work.kind.has_repair(),
    work_left: reported.work_left,
    follow_up: follow_up.status(state, viewer, entry.id, reported),
    follows: entry.follows,
    order_number: reported.order_number,
    cost: reported.cost,
    total: reported.cost.total(),
    charge: settled.charge(position),
  }
}

fn list(
  caller: SignedIn<Text>,
  request: Request,
  elevator: Code,
  wanted: Wanted,
) -> Page<VisitView> {
  database.read(request, state => {
    viewer = access.viewer_for(state, caller, elevator)
    settled = history.load(state, viewer)
    start = if wanted.from.is_empty() {
      0
    } else {
      found = visit_cursor.list_start(state, viewer, settled, wanted.from)
      error.check_field("from", found, "isn't a visit")
    }

    end = min(start + wanted.limit, settled.entries.size)
    items = List.filled_by(end - start, i => view(state, viewer, settled, start + i))
    Page { items, next: settled.entries.get(end)?.id }
  })
}

fn show(caller: SignedIn<Text>, request: Request, elevator: Code, id: Str) -> VisitView {
  database.read(request, state => {
    viewer = access.viewer_for(state, caller, elevator)
    settled = history.load(state, viewer)
    view(state, viewer, settled, error.found(settled.position(id)))
  })
}
