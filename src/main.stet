// A union's service for checking layoffs against the seniority rules of a contract. Any number of
// copies can share the database. rules/ has the contract's logic, database.stet has the tables,
// access.stet says who may do what, and the other modules have the routes.

import cores
import keys
import settings
import system
import server/config
import server/db { Db, Tx }
import server/http
import ./access { Login, Role }
import ./accounts
import ./api
import ./credentials
import ./database
import ./districts
import ./inbox
import ./positions
import ./reviews
import ./standings
import ./teachers

fn add_routes(edit router: http.Router<Login>) {
  // Only union staff can call a route that writes, and any other needs a token too.
  claim before http.Router.adds(_, route, _) {
    route.entry is :staff
      or (not route.writes and (route.entry is :credential or route.text == "GET /healthz"))
  }

  districts.add_routes(edit router)
  accounts.add_routes(edit router)
  credentials.add_routes(edit router)
  teachers.add_routes(edit router)
  positions.add_routes(edit router)
  standings.add_routes(edit router)
  reviews.add_routes(edit router)
  inbox.add_routes(edit router)
  router.health("/healthz", () => true)
}

// HOSTS lists the names that the server answers to, and DATABASE_URL names the database.
pub fn main() {
  // The library's staff, whom the routes that write ask for, are the union's.
  claim before http.serve(config: given) { given.staff_role == Int(Role.staff) }

  system.private_file_modes()  // so that this machine's other users can't read what it saves
  host = settings.host("HOST") else "127.0.0.1"
  port = settings.port("PORT") else 8080
  admin_token = Keys.get("ADMIN_TOKEN") else fail config.invalid("ADMIN_TOKEN", "it isn't set")
  if not keys.has_min_size(admin_token, 16) {
    fail config.invalid("ADMIN_TOKEN", "it's under 16 bytes, so it could be guessed")
  }

  http_config = http.Config { max_body: 65_536, staff_role: Int(Role.staff) }

  // Check the settings first, since a migration can't be undone.
  http_config.validate(host)

  // Transactions behave as if they ran one at a time, across all copies of the server. So what a
  // handler has checked is still true when it commits.
  var opened = db.open_from_settings(db.all_serializable())
  opened.migrate<database.Migrations>()

  // Up to four cores serve requests. They share what's created above, and the database's
  // connections. Each has its own copy of anything that's created inside this call.
  cores.each(config.core_count(port), _ => {
    with Db = opened {
      http.serve(
        host,
        port,
        http_config,
        request => access.sign_in(request, admin_token),
        api.errors,
        add_routes,
      )
    }
  })
}
