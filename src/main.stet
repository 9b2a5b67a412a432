// Turns at the Canal: a game in which a village shares a reservoir. NOTES.md lists the rules that
// must always hold, and README.md says what checks each.

import cores
import settings
import system
import server/auth
import server/config
import server/http
import server/members
import server/saved_state
import ./account_routes
import ./farm_routes
import ./game_routes
import ./privacy
import ./room { Room }
import ./state { database }
import ./week_routes

// Only this route reads a farm, and it claims to ask as its caller. `State.rules` covers the
// writes.
claim never uses Room.farmstead except [farm_routes.show]

fn add_routes(edit router: http.Router<Text>) {
  account_routes.add_routes(edit router)
  game_routes.add_routes(edit router)
  week_routes.add_routes(edit router)
  farm_routes.add_routes(edit router)
  router.health("/healthz", () => true)
}

fn sign_in(request: http.SignInRequest) -> auth.SignIn<Text> {
  members.identify_caller(request, database.members())
}

// Each idempotency key keeps its reply in memory for a day, so these two limit one account to about
// 160 MB. The longest season has 2,688 hours, and a new game of 24 farms is a reply of about 12 KB.
const max_keys_per_member = 10_000
const max_kept_reply = 16_384

fn main() {
  serve(saved_state.Options { max_idempotency_keys_per_caller: max_keys_per_member })
}

// HOSTS lists the names that the server answers to, and DATA is the folder for its data.
fn serve(store_options: saved_state.Options) {
  system.private_file_modes()  // so that this machine's other users can't read what it saves
  host = settings.host("HOST") else "127.0.0.1"
  port = settings.port("PORT") else 8080

  http_config = http.Config {
    max_body: 65_536,
    max_kept_response: max_kept_reply,

    // Whoever runs the server may be in a game, so the log mustn't show who made a private move.
    // Besides the start and the end, `quiet` drops the library's lines about rejected requests,
    // which name their callers. Warnings and errors stay.
    audit_before_write: false,
    log_requests: false,
    quiet: true,
  }

  // Check the settings first, since opening the data may upgrade it, and that can't be undone.
  http_config.validate(host)
  with saved_state.Store = database.open(store_options) {
    // Up to four cores serve requests. They share what's provided above, and each has its own
    // copy of anything that's created inside this call.
    cores.each(config.core_count(port), _ => {
      http.serve(
        host,
        port,
        http_config,
        sign_in,
        http.coded_errors,
        add_routes,
        store: database.upkeep(),
      )
    })
  }
}
