// A service that finds shared roles in piles of individual repository grants, and converts people
// to them without changing what anyone can do. NOTES.md lists the rules that must always hold.

import cores
import settings
import system
import server/auth
import server/config
import server/http
import server/members
import server/saved_state
import ./accounts
import ./approval_lists
import ./approvals
import ./changes
import ./limits
import ./near_miss_routes
import ./people
import ./proposals
import ./ranks { administrator_rank }
import ./roles
import ./state { database }

fn add_routes(edit router: http.Router<Text>) {
  // Every route needs an account, apart from logging in and the health check.
  claim before http.Router.adds(_, route, _) {
    route.entry is :credential | :staff
      or route.text == "POST /login"
      or route.text == "GET /healthz"
  }

  accounts.add_routes(edit router)
  people.add_routes(edit router)
  proposals.add_routes(edit router)
  roles.add_routes(edit router)
  near_miss_routes.add_routes(edit router)
  changes.add_routes(edit router)
  approvals.add_routes(edit router)
  approval_lists.add_routes(edit router)
  router.health("/healthz", () => true)
}

fn sign_in(request: http.SignInRequest) -> auth.SignIn<Text> {
  members.identify_caller(request, database.members())
}

fn main() {
  system.private_file_modes()  // so that this machine's other users can't read what it saves
  host = settings.host("HOST") else "127.0.0.1"
  port = settings.port("PORT") else 8080
  http_config = http.Config { max_body: limits.max_body, staff_role: administrator_rank }
  store_options = saved_state.Options { max_change_bytes: limits.max_change_bytes }

  // Check the settings first, since opening the data may upgrade it, and that can't be undone.
  http_config.validate(host)
  with saved_state.Store = database.open(store_options) {
    accounts.add_owner()
    cores.each(config.core_count(port), _ => {
      http.serve(
        host,
        port,
        http_config,
        sign_in,
        http.coded_errors,
        add_routes,
        store: database.upkeep(),
      )
    })
  }
}
