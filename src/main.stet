// Polls devices for their neighbor tables, and merges those into one map of the network. Any number
// of copies can share the database. NOTES.md lists the rules that must always hold.
import client
import cores
import settings
import web { Http }
import server/auth
import server/config
import server/db { Db }
import server/http
import ./addresses
import ./database
import ./devices { Devices }
import ./history
import ./reports
import ./saved_map
import ./search

// Every route but the health check needs a token.
claim before http.Router.adds(_, route, _) {
  route.entry is :credential or route.text == "GET /healthz"
}

// Only saving a poll and unregistering an address change the map, and each has its own claims. A
// poll reaches `reports.remove` through `reports.save`.
claim never uses saved_map.record_poll except [addresses.save_poll]
claim never uses saved_map.forget_address except [addresses.remove_address]
claim never uses reports.save except [saved_map.record_poll]
claim never uses reports.set_stale except [saved_map.record_poll]
claim never uses reports.remove except [saved_map.record_poll, saved_map.forget_address]
claim never uses saved_map.merge_again except [saved_map.record_poll, saved_map.forget_address]
claim never uses history.record except [saved_map.merge_again]

fn poll_interval() -> Duration {
  interval = settings.duration("POLL_INTERVAL") else 1m
  if not (1s <= interval <= 24h) {
    fail settings.invalid("POLL_INTERVAL", "must be from 1s to 24h")
  }

  interval
}

fn add_routes(
  edit router: http.Router<Text>,
  network: Devices,
  interval: Duration,
  background: db.Database,
) {
  from background

  router.ignore_idempotency_keys()  // Repeating a request never does anything twice.
  addresses.add_routes(edit router)
  search.add_routes(edit router)
  router.background(() => {
    // In the requests' pool, a few slow searches would leave no connection for any poll.
    with db.Pool = db.new_pool(), Db = background { addresses.poll_forever(network, interval) }
  })

  router.background(() => addresses.shorten_waits_forever(interval))
  router.health("/healthz", () => true)
}

fn main() {
  host = settings.host("HOST") else "127.0.0.1"
  port = settings.port("PORT") else 8080
  engineers = config.tokens_from_env("ENGINEER_TOKENS")
  network = devices.from_settings()
  interval = poll_interval()
  http_config = http.Config { max_body: 65_536 }

  // Check the settings first, since a migration can't be undone.
  http_config.validate(host)

  // When a site goes dark, many neighbors' reports change at once. Serializable transactions would
  // keep undoing each other, so they take turns on a lock instead (saved_map.stet).
  var opened = db.open_from_settings(db.all_read_committed())
  opened.migrate<database.Migrations>()

  // Polls get half as many connections as requests do. More would only wait for the map's lock.
  background = opened.for_background()

  cores.each(config.core_count(port), _ => {
    with Db = opened, Http = client.new_pool() {
      http.serve(
        host,
        port,
        http_config,
        request => auth.by_token(request.bearer(), engineers),
        http.json_errors,
        router => add_routes(edit router, network, interval, background),
      )
    }
  })
}
