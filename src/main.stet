// A sales tax service on Postgres. Any number of copies can share the database. NOTES.md lists the
// rules that must always hold, and README.md says what checks each of them.

import cores
import keys
import settings
import system
import server/config
import server/db { Db, Tx }
import server/http
import ./access { Role }
import ./accounts
import ./affected_sales
import ./database
import ./districts
import ./entries
import ./filings
import ./no_district
import ./orders
import ./owed
import ./returns
import ./sales

// These are only called by the handlers whose claims say what's saved.
claim never uses sales.save except [orders.submit_order]
claim never uses returns.save except [returns.submit_return]

fn add_routes(edit router: http.Router<access.Identity>) {
  // A retry is known by a unique key of its own row, such as an order's reference. Unlike an
  // idempotency key, that can't be left out and never expires.
  router.ignore_idempotency_keys()

  accounts.add_routes(edit router)
  districts.add_routes(edit router)
  entries.add_routes(edit router)
  orders.add_routes(edit router)
  returns.add_routes(edit router)
  owed.add_routes(edit router)
  no_district.add_routes(edit router)
  affected_sales.add_routes(edit router)
  filings.add_routes(edit router)
  router.health("/healthz", () => true)
}

// HOSTS lists the names that the server answers to, and DATABASE_URL names the database.
fn main() {
  system.private_file_modes()  // so that this machine's other users can't read what it saves
  host = settings.host("HOST") else "127.0.0.1"
  port = settings.port("PORT") else 8080
  admin_token = Keys.get("ADMIN_TOKEN") else fail config.invalid("ADMIN_TOKEN", "it isn't set")
  if not keys.has_min_size(admin_token, 16) {
    fail config.invalid("ADMIN_TOKEN", "it's under 16 bytes, so it could be guessed")
  }

  http_config = http.Config { max_body: 256 << 10, staff_role: Int(Role.admin) }

  // Check the settings first, since a migration can't be undone.
  http_config.validate(host)

  // Each statement of a change sees what was committed before it. So a handler locks what it has
  // checked, or leaves the rule to the database.
  var opened = db.open_from_settings(db.all_read_committed())
  opened.migrate<database.Migrations>()

  // Up to four cores serve requests. They share what's created above, and the database's
  // connections. Each has its own copy of anything that's created inside this call.
  cores.each(config.core_count(port), _ => {
    with Db = opened {
      http.serve(
        host,
        port,
        http_config,
        request => access.sign_in(request, admin_token),
        http.json_errors,
        add_routes,
      )
    }
  })
}
