// Matches an airport shop's tax-free sales to flight departures and returns, and makes tax due on
// whatever is unproven past its deadline. NOTES.md lists the rules that must always hold.

import cores
import settings
import system
import server/config
import server/http
import server/jobs
import server/saved_state
import ./access
import ./airport
import ./books
import ./flight_routes
import ./full_store
import ./missing_routes
import ./sale_routes
import ./state { database }
import ./statement_routes
import ./terms_routes

fn add_routes(edit router: http.Router<Text>) {
  terms_routes.add_routes(edit router)
  sale_routes.add_routes(edit router)
  flight_routes.add_routes(edit router)
  missing_routes.add_routes(edit router)
  statement_routes.add_routes(edit router)
  router.health("/healthz", () => true)
  router.background(() => {
    jobs.when_due(
      database,
      state => state.sales.times(it => it.falls_due),
      (state, tx, receipt) => { books.fall_due(edit state, edit tx, airport.here(), receipt) },
    )
  })
}

fn main() {
  system.private_file_modes()  // so that this machine's other users can't read what it saves
  host = settings.host("HOST") else "127.0.0.1"
  port = settings.port("PORT") else 8080
  tokens = access.tokens_from_settings()
  home = airport.from_settings()

  // A flight's report saves all of its sales in one change. When the store rewrites its journal,
  // any later write may have to copy that change, so `cpu` has to be enough for `max_change_bytes`.
  store_options = saved_state.Options { max_change_bytes: 512 << 20 }
  http_config = http.Config {
    cpu: 10s,
    max_body: 500_000,
    staff_role: full_store.staff_role,
    logged_params: ["category", "from", "receipt", "slip", "date", "number", "month"],
  }

  // Check the settings first, since opening the data may upgrade it, and that can't be undone.
  http_config.validate(host)
  with saved_state.Store = database.open(store_options), settings.Given = settings.give(home) {
    cores.each(config.core_count(port), _ => {
      http.serve(
        host,
        port,
        http_config,
        request => tokens.sign_in(request),
        http.coded_errors,
        add_routes,
        store: database.upkeep(),
      )
    })
  }
}
