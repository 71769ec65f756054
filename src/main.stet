// A school district's wireless channel plan. routes/ has the HTTP API, plan.stet has the plan, and
// state.stet has the rules on every change. NOTES.md lists what must always hold.

import cores
import settings
import system
import server/auth
import server/config
import server/http
import server/members
import server/saved_state
import ./restore
import ./routes/accounts
import ./routes/interference
import ./routes/repairs
import ./routes/setup
import ./routes/sync
import ./state { database, lead_role }

fn add_routes(edit router: http.Router<Text>) {
  accounts.add_routes(edit router)
  setup.add_routes(edit router)
  sync.add_routes(edit router)
  interference.add_routes(edit router)
  repairs.add_routes(edit router)
  router.health("/healthz", () => true)
}

fn sign_in(request: http.SignInRequest) -> auth.SignIn<Text> {
  members.identify_caller(request, database.members())
}

// The server listens on HOST and PORT, answers to the names in HOSTS, and keeps its data in the
// folder DATA. LEAD_NAME and LEAD_PASSWORD add a lead. RESTORED=1 says that DATA has just been
// restored from a backup.
fn main() {
  system.private_file_modes()  // so that this machine's other users can't read what it saves
  host = settings.host("HOST") else "127.0.0.1"
  port = settings.port("PORT") else 8080
  is_restored = settings.bool("RESTORED") else false
  http_config = http.Config { staff_role: lead_role, logged_params: ["id"] }

  // Check the settings first, since opening the data may upgrade it, and that can't be undone.
  http_config.validate(host)
  with saved_state.Store = database.open() {
    if is_restored { restore.skip_lost_revisions() }
    accounts.add_lead_from_env()
    cores.each(config.core_count(port), _ => {
      http.serve(
        host,
        port,
        http_config,
        sign_in,
        http.coded_errors,
        add_routes,
        store: database.upkeep(),
      )
    })
  }
}
