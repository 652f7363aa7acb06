// Turns sampled tube wall measurements into inspection deadlines, shutdown work lists and order
// deadlines for replacement bundles. NOTES.md lists the rules that must always hold.

import cores
import settings
import system
import server/auth
import server/config
import server/http
import server/members
import server/rules
import server/saved_state
import ./accounts
import ./exchangers
import ./flags
import ./reports
import ./roles
import ./shutdowns
import ./state { database }
import ./tubes
import ./work_lists

fn add_routes(edit router: http.Router<Text>) {
  accounts.add_routes(edit router)
  exchangers.add_routes(edit router)
  reports.add_routes(edit router)
  tubes.add_routes(edit router)
  shutdowns.add_routes(edit router)
  flags.add_routes(edit router)
  work_lists.add_routes(edit router)
  router.health("/healthz", () => true)
}

fn sign_in(request: http.SignInRequest) -> auth.SignIn<Text> {
  members.identify_caller(request, database.members())
}

// Each exchanger gets a change of its own, since all of them together may be too large for one.
fn refresh_deadlines() {
  for tag in database.state().out_of_date() {
    database.change(rules.no_caller(), (state, _) => state.refresh_outlook(tag))
  }
}

// HOSTS lists the names that the server answers to, and DATA is the folder for its data.
fn main() {
  system.private_file_modes()  // so that this machine's other users can't read what it saves
  host = settings.host("HOST") else "127.0.0.1"
  port = settings.port("PORT") else 8080

  http_config = http.Config {
    max_body: 65_536,
    staff_role: roles.admin_rank,
    logged_params: ["name", "tag", "id", "shutdown"],
  }

  // Check the settings first, since opening the data may upgrade it, and that can't be undone.
  http_config.validate(host)
  with saved_state.Store = database.open() {
    members.add_admin_from_env("ADMIN_NAME", "ADMIN_PASSWORD", database, roles.admin_rank)
    refresh_deadlines()

    // Up to four cores serve requests. They share what's provided above, and each has its own
    // copy of anything that's created inside this call.
    cores.each(config.core_count(port), _ => {
      http.serve(
        host,
        port,
        http_config,
        sign_in,
        http.coded_errors,
        add_routes,
        store: database.upkeep(),
      )
    })
  }
}
