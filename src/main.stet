// A service where a climbing gym's setters claim lines and get resets approved. state.stet has the
// stored data, and access.stet says who is who. Each feature has its handlers in a file such as
// resets_api.stet, and its changes in one such as resets.stet.
//
// NOTES.md lists what must always hold. rules.stet holds the stored data to it, whichever route
// makes a change.

import cores
import keys { Keys }
import settings
import system
import server/config
import server/http
import server/saved_state
import ./access
import ./bands_api
import ./claims_api
import ./days_api
import ./lines_api
import ./refusals
import ./repeats { max_kept_response }
import ./resets_api
import ./setters_api
import ./state { database, head_role }

fn add_routes(edit router: http.Router<Text>) {
  setters_api.add_routes(edit router)
  lines_api.add_routes(edit router)
  claims_api.add_routes(edit router)
  bands_api.add_routes(edit router)
  resets_api.add_routes(edit router)
  days_api.add_routes(edit router)
  router.health("/healthz", () => true)
}

fn read_head_token() -> keys.Key {
  token = Keys.get("HEAD_TOKEN") else fail settings.invalid("HEAD_TOKEN", "is required")
  if not keys.has_min_size(token, 16) {
    fail settings.invalid("HEAD_TOKEN", "must have at least 16 bytes")
  }

  token
}

pub fn main() {
  system.private_file_modes()  // so that this machine's other users can't read what it saves
  host = settings.host("HOST") else "127.0.0.1"
  port = settings.port("PORT") else 8080
  head_token = read_head_token()
  http_config = http.Config { max_body: 1 << 20, max_kept_response, staff_role: head_role }

  // Check the settings first, since opening the data may upgrade it, and that can't be undone.
  http_config.validate(host)
  with saved_state.Store = database.open() {
    cores.each(config.core_count(port), _ => {
      http.serve(
        host,
        port,
        http_config,
        request => access.sign_in(request, head_token),
        refusals.respond,
        add_routes,
        store: database.upkeep(),
      )
    })
  }
}
