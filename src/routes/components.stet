// The routes for the tree of components.
import error
import json { Json }
import server/http { Created, Reply, Request, Response }
import server/verbs { Verbs }
import /src/access { Mechanic, Supervisor }
import /src/component { Component, Lineage }
import /src/names { Code, Name }
import /src/state { database }
import ./paging { Page, Wanted }

pub fn add_routes(edit router: http.Router<Text>) {
  router.read("GET /components", list)
  router.write("POST /components", add)
}

data NewComponent is Json { code: Code, name: Name, parent: Code? }
data ComponentView is Json { code: Text, name: Text, lineage: Lineage }

fn list(_: Mechanic, request: Request, wanted: Wanted) -> Page<ComponentView> {
  database.read(request, state => {
    paging.reply(state.components.all().page(wanted.from, wanted.limit, (code, row) => {
      ComponentView { code, name: row.name, lineage: row.lineage }
    }))
  })
}

fn add(supervisor: Supervisor, request: Request, new: NewComponent) -> Response {
  database.write(request, supervisor.caller, (state, _) => {
    if state.components.has(new.code) { fail error.conflict("that code is in use", code: "taken") }

    var codes = List<Code>()
    if new.parent is some(parent) {
      codes = error.check_field("parent", state.components.get(parent), "isn't a component").lineage
    }

    codes.push(new.code)
    lineage = error.check_field("parent", Lineage.of(codes), "is too deep in the tree")
    state.components.insert(new.code, Component { name: new.name, lineage })
    Created(ComponentView { code: new.code, name: new.name, lineage }).respond()
  })
}
