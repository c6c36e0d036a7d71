// A planetarium service. Any number of copies can share the database. NOTES.md lists the rules that
// must always hold, and README.md says how each is checked.

import cores
import keys
import settings
import system
import server/config
import server/db { Db, Tx }
import server/http
import server/row_ids { Id }
import ./access { Bearer, Role, Systems }
import ./accounts
import ./bodies
import ./changes
import ./checks
import ./database
import ./request/queries
import ./shows
import ./systems
import ./timelines
import ./views

// No route can write a system's bodies or orbits except in that system's `changes.change`, which
// checks them for loops, or by deleting the whole system.
claim before access.bodies_to_edit(_, system_id) inside changes.change, changes.delete_system {
  is_only_one_locked(system_id)
}

claim before access.orbits_to_edit(_, system_id) inside changes.change, changes.delete_system {
  is_only_one_locked(system_id)
}

spec fn is_only_one_locked(system_id: Id<Systems>) -> Bool {
  access.lock_system returned _
    and every access.lock_system(_, _, locked) returned _ { locked == system_id }
}

fn add_routes(edit router: http.Router<Bearer>) {
  accounts.add_routes(edit router)
  systems.add_routes(edit router)
  bodies.add_routes(edit router)
  views.add_routes(edit router)
  timelines.add_routes(edit router)
  shows.add_routes(edit router)
  checks.add_routes(edit router)
  router.health("/healthz", () => true)
}

const query_routes = accounts.query_routes[..]
  + systems.query_routes
  + views.query_routes
  + timelines.query_routes
  + shows.query_routes

// HOSTS lists the names that the server answers to, and DATABASE_URL names the database.
fn main() {
  system.private_file_modes()  // so that this machine's other users can't read what it saves
  host = settings.host("HOST") else "127.0.0.1"
  port = settings.port("PORT") else 8080
  admin_token = Keys.get("ADMIN_TOKEN") else fail config.invalid("ADMIN_TOKEN", "it isn't set")
  if not keys.has_min_size(admin_token, 16) {
    fail config.invalid("ADMIN_TOKEN", "it's under 16 bytes, so it could be guessed")
  }

  http_config = http.Config { max_body: 65_536, staff_role: Int(Role.admin) }

  // Check the settings first, since a migration can't be undone.
  http_config.validate(host)

  // Changes to one system take turns by locking its row, and so don't conflict and run again.
  var opened = db.open_from_settings(db.all_read_committed())
  opened.migrate<database.Migrations>()

  // Up to four cores serve requests. They share what's created above, and the database's
  // connections. Each has its own copy of anything that's created inside this call.
  cores.each(config.core_count(port), _ => {
    with Db = opened {
      http.serve(
        host,
        port,
        http_config,
        request => access.sign_in(request, admin_token),
        http.json_errors,
        add_routes,
        order: queries.KnownNamesOnly { query_routes },
      )
    }
  })
}
