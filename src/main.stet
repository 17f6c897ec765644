// A service that rebuilds a market's order book for any instant, and shows how a firm's own orders
// fared in it. NOTES.md lists the rules that must always hold, and README.md what checks each.
import cores
import settings
import system
import server/config
import server/http
import server/saved_state
import server/saved_state_disk
import ./access
import ./instants
import ./listing
import ./own_orders
import ./recording
import ./reports
import ./state { database }

fn add_routes(edit router: http.Router<Text>) {
  recording.add_routes(edit router)
  own_orders.add_routes(edit router)

  // These replay the record, or search it thousands of times, which may take a while.
  router.with(http.Options { time_limit: 120s, memory: 1 << 30 }, group => {
    instants.add_routes(edit group)
    reports.add_routes(edit group)
    listing.add_routes(edit group)
  })

  router.health("/healthz", () => true)
}

fn main() {
  system.private_file_modes()  // so that this machine's other users can't read what it saves
  host = settings.host("HOST") else "127.0.0.1"
  port = settings.port("PORT") else 8080
  tokens = access.Tokens.from_env()
  http_config = http.Config { max_body: 65_536, logged_params: ["market", "feed", "seq", "time"] }

  // Check the settings first, since opening the data may upgrade it, and that can't be undone.
  http_config.validate(host)
  with saved_state.Store = saved_state_disk.open(database) {
    cores.each(config.core_count(port), _ => {
      http.serve(
        host,
        port,
        http_config,
        request => tokens.sign_in(request),
        http.coded_errors,
        add_routes,
        store: database.upkeep(),
      )
    })
  }
}
