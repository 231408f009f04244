// A service where graders revise one rubric while they mark with it. NOTES.md has the rules that
// must always hold, and README.md says what checks each of them.

import cores
import settings
import system
import server/auth
import server/config
import server/http
import server/members
import server/private_rows
import server/saved_state
import ./access
import ./accounts
import ./assignments
import ./history
import ./marking
import ./revising
import ./state { database, key_days }

// A stored row can only be read for someone on its assignment's staff, or by the store's own rules.
claim never uses private_rows.read_as except [access.admit, state.State.rules]

// So that no repeat is answered without a seat. An assignment's creator never loses hers.
claim never uses saved_state.Database.write except [access.write, assignments.create]

fn add_routes(edit router: http.Router<Text>) {
  accounts.add_routes(edit router)
  assignments.add_routes(edit router)
  revising.add_routes(edit router)
  marking.add_routes(edit router)
  history.add_routes(edit router)
  router.health("/healthz", () => true)
}

fn sign_in(request: http.SignInRequest) -> auth.SignIn<Text> {
  members.identify_caller(request, database.members())
}

// A caller's keys count against them for as long as they last, so this allows 100,000 a day.
const store_options = saved_state.Options {
  idempotency_key_ttl: key_days * 24h,
  max_idempotency_keys_per_caller: key_days * 100_000,
}

// HOSTS lists the names that the server answers to, and DATA is the folder for its data.
fn main() {
  system.private_file_modes()  // so that this machine's other users can't read what it saves
  host = settings.host("HOST") else "127.0.0.1"
  port = settings.port("PORT") else 8080

  http_config = http.Config {
    max_body: 65_536,
    logged_params: ["id"],  // The log shows each write's :id, so it mustn't be a secret.
  }

  // Check the settings first, since opening the data may upgrade it, and that can't be undone.
  http_config.validate(host)
  with saved_state.Store = database.open(store_options) {
    cores.each(config.core_count(port), _ => {
      http.serve(
        host,
        port,
        http_config,
        sign_in,
        http.coded_errors,
        add_routes,
        store: database.upkeep(),
      )
    })
  }
}
