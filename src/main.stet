// A service that stretches a newspaper's monthly map quota. NOTES.md lists the rules that must
// always hold, and README.md says what checks each one.

import cores
import settings
import system
import server/config
import server/http
import server/saved_state
import ./access
import ./routes/events
import ./routes/graphics
import ./routes/outlook
import ./routes/plan
import ./routes/quota
import ./routes/stories
import ./routes/views
import ./state { database }

fn add_routes(edit router: http.Router<Text>) {
  stories.add_routes(edit router)
  graphics.add_routes(edit router)
  quota.add_routes(edit router)
  views.add_routes(edit router)
  events.add_routes(edit router)
  plan.add_routes(edit router)
  outlook.add_routes(edit router)
  router.health("/healthz", () => true)
}

pub fn main() {
  system.private_file_modes()  // so that this machine's other users can't read what it saves
  host = settings.host("HOST") else "127.0.0.1"
  port = settings.port("PORT") else 8080
  tokens = access.tokens_from_env()
  http_config = http.Config { max_body: 262_144, logged_params: ["id"] }

  // Check the settings first, since opening the data may upgrade it, and that can't be undone.
  http_config.validate(host)

  // A report's views have already happened, so it mustn't be refused for being one of many.
  options = saved_state.Options { max_idempotency_keys_per_caller: system.no_limit }
  with saved_state.Store = database.open(options) {
    cores.each(config.core_count(port), _ => {
      http.serve(
        host,
        port,
        http_config,
        request => tokens.sign_in(request),
        http.coded_errors,
        add_routes,
        store: database.upkeep(),
      )
    })
  }
}
