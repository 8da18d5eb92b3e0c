// A gradebook's HTTP API, on Postgres. Any number of copies can share the database.
// NOTES.md lists the rules that must always hold, and README.md says which are proved.

import cores
import keys
import settings
import system
import server/config
import server/db { Db, Tx }
import server/http
import server/slots { SlotTable, Slots }
import ./access { Role }
import ./accounts
import ./assignments
import ./categories
import ./closing
import ./comparison
import ./courses
import ./database
import ./departments
import ./grades
import ./grading/report
import ./registrar
import ./scores
import ./sections
import ./students
import ./write_queue

// Whichever route computes a figure, it only uses unreleased scores once its caller has been
// allowed them. access/score_rows.stet proves who those two functions allow.
claim before report.sheet(_, _, view) inside http.run_route {
  view is :released
    or any access.Participant.check_view(_, allowed) returned _ { allowed is :all }
    or any access.Reviewer.scores(_, allowed) returned _ { allowed is :all }
}

fn add_routes(edit router: http.Router<Text>) {
  accounts.add_routes(edit router)
  departments.add_routes(edit router)
  courses.add_routes(edit router)
  categories.add_routes(edit router)
  sections.add_routes(edit router)
  students.add_routes(edit router)
  assignments.add_routes(edit router)
  scores.add_routes(edit router)
  grades.add_routes(edit router)
  comparison.add_routes(edit router)
  closing.add_routes(edit router)
  registrar.add_routes(edit router)
  router.health("/healthz", () => true)
}

// HOSTS lists the names that the server answers to, and DATABASE_URL names the database.
fn main() {
  system.private_file_modes()  // so that this machine's other users can't read what it saves
  host = settings.host("HOST") else "127.0.0.1"
  port = settings.port("PORT") else 8080
  admin_token = Keys.get("ADMIN_TOKEN") else fail config.invalid("ADMIN_TOKEN", "it isn't set")
  if not keys.has_min_size(admin_token, 16) {
    fail config.invalid("ADMIN_TOKEN", "it's under 16 bytes, so it could be guessed")
  }

  // The largest body is a course of 50 categories, with every character of their names escaped.
  http_config = http.Config { max_body: 262_144, staff_role: Int(Role.admin) }

  // Check the settings first, since a migration can't be undone.
  http_config.validate(host)

  // Each write locks its course (access/locks.stet), so what its handler has checked is still true
  // when it commits. At serializable, a large course's writes would conflict with every other's.
  var opened = db.open_from_settings(db.all_read_committed())
  opened.migrate<database.Migrations>()

  // Up to four cores serve requests. They share what's created above, and the database's
  // connections. Each has its own copy of anything that's created inside this call.
  with Slots = SlotTable.new() {
    cores.each(config.core_count(port), _ => {
      with Db = opened {
        http.serve(
          host,
          port,
          http_config,
          request => access.sign_in(request, admin_token),
          http.json_errors,
          add_routes,
          order: write_queue.ByCourse { max_body: http_config.max_body },
        )
      }
    })
  }
}
