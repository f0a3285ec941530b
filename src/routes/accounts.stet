// Signing up, logging in and out, and roles.
import error
import json { Json }
import server/http { Anyone, NoLimit, Request, Response, SignedIn }
import server/members
import server/verbs { Verbs }
import /src/access { Role, Supervisor }
import /src/state { database }
import ./paging { Page, Wanted }

pub fn add_routes(edit router: http.Router<Text>) {
  router.write("POST /logout", log_out)
  router.read("GET /members", list)
  router.write("PUT /members/:id/role", set_role)

  // These hash a password, so they get a longer time limit.
  router.with(members.slow, group => {
    group.write("POST /join", join)
    group.write("POST /login", log_in)
  })
}

// server/members limits the rate of these two itself.
fn join(_: Anyone<NoLimit>, request: Request) -> Response {
  members.sign_up_by_name(request, database)
}

fn log_in(_: Anyone<NoLimit>, request: Request) -> Response {
  members.log_in_by_name(request, database)
}

fn log_out(caller: SignedIn<Text>, request: Request) -> Response {
  members.log_out(request, caller, database)
}

data MemberView is Json { id: Text, name: Text, role: Role }

fn list(_: Supervisor, wanted: Wanted) -> Page<MemberView> {
  page = database.members().list(wanted.from, wanted.limit)
  items = page.items.map(member => {
    MemberView { id: member.id, name: member.name, role: Role.of_rank(member.role) }
  })

  Page { items, next: page.next }
}

data NewRole is Json { role: Role }

fn set_role(supervisor: Supervisor, request: Request, id: Str, new: NewRole) -> Response {
  database.write(request, supervisor.caller, (_, tx) => {
    // This keeps the service from losing its last supervisor.
    if id == tx.user_id {
      fail error.conflict("you can't change your own role", code: "own_role")
    }

    members.set_role(edit tx, id, new.role.rank, members.allowed_by_app(), database)
    tx.withhold_stored_responses(id)
    http.empty(204)
  })
}
