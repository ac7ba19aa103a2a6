// A service that keeps office printers in toner. NOTES.md lists the rules that must always hold.
//
// Settings: STAFF_TOKENS (name:token pairs), HOST, PORT, HOSTS (the names that it answers to) and
// DATA (the folder for its data).

import cores
import settings
import system
import server/config
import server/http
import server/saved_state
import ./access
import ./agents
import ./buildings
import ./cupboards
import ./fleet
import ./models
import ./orders
import ./purchases
import ./replacements
import ./state { database }
import ./stock

fn add_routes(edit router: http.Router<Text>) {
  buildings.add_routes(edit router)
  models.add_routes(edit router)
  fleet.add_routes(edit router)
  agents.add_routes(edit router)
  cupboards.add_routes(edit router)
  stock.add_routes(edit router)
  orders.add_routes(edit router)
  purchases.add_routes(edit router)
  replacements.add_routes(edit router)
  router.health("/healthz", () => true)
}

fn main() {
  system.private_file_modes()  // so that this machine's other users can't read what it saves
  host = settings.host("HOST") else "127.0.0.1"
  port = settings.port("PORT") else 8080
  staff_tokens = config.tokens_from_env("STAFF_TOKENS")
  http_config = http.Config {
    max_body: 65_536,
    staff_role: access.staff_role,
    logged_params: ["id"],
  }

  // Check the settings first, since opening the data may upgrade it, and that can't be undone.
  http_config.validate(host)
  with saved_state.Store = database.open() {
    cores.each(config.core_count(port), _ => {
      http.serve(
        host,
        port,
        http_config,
        request => access.sign_in(staff_tokens, request),
        http.coded_errors,
        add_routes,
        store: database.upkeep(),
      )
    })
  }
}
