// A service that publishes a database tester's findings, each with evidence that anyone can check.
// NOTES.md lists what must always hold.

import cores
import settings
import system
import server/auth
import server/config
import server/http
import server/members
import server/saved_state
import server/saved_state_disk
import ./accounts
import ./checks
import ./findings
import ./runs
import ./state { database, tester_role }

const store_options = saved_state.Options {
  // The extra hour is for a repeat that's sent just as the 14 days end.
  idempotency_key_ttl: 14 * 24h + 1h,

  // This counts all the keys that are kept, so it has to allow the usual 100,000 for each day.
  max_idempotency_keys_per_caller: 15 * 100_000,
}

fn add_routes(edit router: http.Router<Text>) {
  accounts.add_routes(edit router)
  checks.add_routes(edit router)
  findings.add_routes(edit router)
  runs.add_routes(edit router)
  router.health("/healthz", () => true)
}

fn sign_in(request: http.SignInRequest) -> auth.SignIn<Text> {
  members.identify_caller(request, database.members())
}

fn main() {
  system.private_file_modes()  // so that this machine's other users can't read what it saves
  host = settings.host("HOST") else "127.0.0.1"
  port = settings.port("PORT") else 8080
  http_config = http.Config { max_body: 256 << 10, staff_role: tester_role, logged_params: ["id"] }

  // Check the settings first, since opening the data may upgrade it, and that can't be undone.
  http_config.validate(host)
  with saved_state.Store = saved_state_disk.open(database, store_options) {
    accounts.appoint_tester()
    cores.each(config.core_count(port), _ => {
      http.serve(
        host,
        port,
        http_config,
        sign_in,
        http.coded_errors,
        add_routes,
        store: database.upkeep(),
      )
    })
  }
}
