// Polls devices for their neighbor tables, and merges those into one map of the network. Any number
// of copies can share the database. NOTES.md lists the rules that must always hold.
import cores
import settings
import server/auth
import server/config
import server/db { Db }
import server/http
import ./addresses
import ./database

fn add_routes(edit router: http.Router<Text>) {
  router.ignore_idempotency_keys()  // Repeating a request never does anything twice.
  addresses.add_routes(edit router)
  router.health("/healthz", () => true)
}

fn main() {
  host = settings.host("HOST") else "127.0.0.1"
  port = settings.port("PORT") else 8080
  engineers = config.tokens_from_env("ENGINEER_TOKENS")
  http_config = http.Config { max_body: 65_536 }

  // Check the settings first, since a migration can't be undone.
  http_config.validate(host)

  var opened = db.open_from_settings(db.all_serializable())
  opened.migrate<database.Migrations>()

  cores.each(config.core_count(port), _ => {
    with Db = opened {
      http.serve(
        host,
        port,
        http_config,
        request => auth.by_token(request.bearer(), engineers),
        http.json_errors,
        add_routes,
      )
    }
  })
}
