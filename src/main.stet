// A service that decides who pays for each elevator repair visit. NOTES.md has its rules.

import cores
import settings
import system
import server/auth
import server/config
import server/http
import server/members
import server/private_rows
import server/saved_state
import ./access { Role }
import ./routes/accounts
import ./routes/components
import ./routes/contracts
import ./routes/corrections
import ./routes/elevators
import ./routes/reports
import ./routes/terms
import ./routes/visits
import ./routes/waiting_list
import ./state { database }

// An elevator's rows can only be read by someone whom `viewer_for` has let in.
claim never uses private_rows.read_as except [access.viewer_for]

fn add_routes(edit router: http.Router<Text>) {
  accounts.add_routes(edit router)
  components.add_routes(edit router)
  terms.add_routes(edit router)
  elevators.add_routes(edit router)
  contracts.add_routes(edit router)
  reports.add_routes(edit router)
  visits.add_routes(edit router)
  corrections.add_routes(edit router)
  waiting_list.add_routes(edit router)
  router.health("/healthz", () => true)
}

fn sign_in(request: http.SignInRequest) -> auth.SignIn<Text> {
  members.identify_caller(request, database.members())
}

pub fn main() {
  system.private_file_modes()  // so that this machine's other users can't read what it saves
  host = settings.host("HOST") else "127.0.0.1"
  port = settings.port("PORT") else 8080
  http_config = http.Config { max_body: 65_536 }

  // Check the settings first, since opening the data may upgrade it, and that can't be undone.
  http_config.validate(host)
  with saved_state.Store = database.open() {
    members.add_admin_from_env(
      "SUPERVISOR_NAME",
      "SUPERVISOR_PASSWORD",
      database,
      role: Role.supervisor.rank,
    )

    cores.each(config.core_count(port), _ => {
      http.serve(
        host,
        port,
        http_config,
        sign_in,
        http.coded_errors,
        add_routes,
        store: database.upkeep(),
      )
    })
  }
}
