// The routes for elevators, and for who manages each.
import error
import json { Json }
import server/http { Created, Reply, Request, Response, SignedIn }
import server/private_rows { Private }
import server/saved_state { Tx }
import server/verbs { Verbs }
import /src/access { Supervisor, Viewer }
import /src/names { Code, Name }
import /src/state { Elevator, State, database }
import ./paging { Page, Wanted }

pub fn add_routes(edit router: http.Router<Text>) {
  router.read("GET /elevators", list)
  router.write("POST /elevators", add)
  router.read("GET /elevators/:elevator", show)
  router.write("PUT /elevators/:elevator", change)
}

data ElevatorView { code: Text, address: Text, manager: Text?, needs_order: Bool }
ElevatorView is Json { writes_null = true }

fn view(state: State, viewer: Viewer) -> ElevatorView {
  code = viewer.elevator()
  stored = state.elevators.get(code) else panic("a viewer's elevator exists")
  Elevator { address, needs_order } = viewer.open(stored)
  ElevatorView { code, address, manager: state.managers.get(code), needs_order }
}

fn list(caller: SignedIn<Text>, request: Request, wanted: Wanted) -> Page<ElevatorView> {
  database.read(request, state => {
    codes = access.visible_elevators(state, caller, wanted.from, wanted.limit)
    items = codes.items.map(code => view(state, access.viewer_for(state, caller, code)))
    Page { items, next: codes.next }
  })
}

fn show(caller: SignedIn<Text>, request: Request, elevator: Code) -> ElevatorView {
  database.read(request, state => view(state, access.viewer_for(state, caller, elevator)))
}

data NewElevator is Json { code: Code, address: Name, manager: Name?, needs_order: Bool = false }

fn add(supervisor: Supervisor, request: Request, new: NewElevator) -> Response {
  database.write(request, supervisor.caller, (state, tx) => {
    if state.elevators.has(new.code) { fail error.conflict("that code is in use", code: "taken") }
    details = Details { address: new.address, manager: new.manager, needs_order: new.needs_order }
    save(edit state, tx, new.code, details)
    Created(view(state, access.viewer_for(state, supervisor.caller, new.code))).respond()
  })
}

data Details is Json { address: Name, manager: Name?, needs_order: Bool = false }

fn change(supervisor: Supervisor, request: Request, elevator: Code, details: Details) -> Response {
  database.write(request, supervisor.caller, (state, tx) => {
    viewer = access.viewer_for(state, supervisor.caller, elevator)
    save(edit state, tx, elevator, details)
    http.json_of(200, view(state, viewer))
  })
}

fn save(edit state: State, tx: Tx, code: Str, details: Details) {
  row = Elevator { address: details.address, needs_order: details.needs_order }
  state.elevators.put(code, Private(code, row))
  if details.manager is some(id) {
    state.managers.put(
      code,
      error.check_field("manager", tx.members.get(id), "isn't a member's id").id,
    )
  } else {
    state.managers.remove(code)
  }
}
