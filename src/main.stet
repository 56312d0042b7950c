// Duplicate Record Review. NOTES.md lists the rules that must always hold.

import cores
import settings
import system
import server/auth
import server/config
import server/http
import server/members
import server/saved_state
import ./access
import ./accounts
import ./catalog_routes
import ./dispute_routes
import ./pairing
import ./record_routes
import ./review_routes
import ./state { database }
import ./unsure
import ./upgrades/repairs

fn add_routes(edit router: http.Router<Text>) {
  accounts.add_routes(edit router)
  catalog_routes.add_routes(edit router)
  record_routes.add_routes(edit router)

  // An answer reads every pair of its group, and a huge group's answers still have to be
  // withdrawable. So it may use all the time that a request has.
  router.with(http.Options { cpu: 30s }, group => {
    review_routes.add_routes(edit group)
    dispute_routes.add_routes(edit group)
    unsure.add_routes(edit group)
  })

  pairing.add_jobs(edit router)
  router.health("/healthz", () => true)
}

fn sign_in(request: http.SignInRequest) -> auth.SignIn<Text> {
  members.identify_caller(request, database.members())
}

fn main() {
  system.private_file_modes()  // so that this machine's other users can't read what it saves
  host = settings.host("HOST") else "127.0.0.1"
  port = settings.port("PORT") else 8080
  http_config = http.Config {
    max_body: 65_536,
    staff_role: access.admin_rank,
    logged_params: ["id"],
  }

  // Check the settings first, since opening the data may upgrade it, and that can't be undone.
  http_config.validate(host)

  // Joined words are saved twice, so an upload may write twice what a change usually may.
  with saved_state.Store = database.open(saved_state.Options { max_change_bytes: 128 << 20 }) {
    members.add_admin_from_env("ADMIN_NAME", "ADMIN_PASSWORD", database, role: access.admin_rank)
    repairs.make_all()
    cores.each(config.core_count(port), _ => {
      http.serve(
        host,
        port,
        http_config,
        sign_in,
        http.coded_errors,
        add_routes,
        store: database.upkeep(),
      )
    })
  }
}
