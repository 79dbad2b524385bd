// Detector Shift Credits: institutes claim and swap a detector's shifts, against quotas. Any number
// of copies can share the database. NOTES.md lists what must always hold, database_tables.stet
// has the tables, and access.stet says who may do what.

import cores
import keys
import settings
import system
import tasks
import server/config
import server/db { Db }
import server/http
import ./access
import ./bookings
import ./companions
import ./corrections
import ./database
import ./institutes
import ./jobs
import ./members
import ./periods
import ./qualifications
import ./quotas
import ./report
import ./shifts
import ./swaps

// No route carries out a swap except through `settle`, whose claims say when it may.
claim never uses swaps.carry_out except [swaps.settle]

// No route writes a booking except by saving a plan, whose crew has passed the rules.
claim never uses access.bookings_to_save except [bookings.Plan.save]

// No route writes a correction or its stints except by saving a rota, which has passed the rules.
claim never uses access.corrections_for except [corrections.save]
claim never uses access.stints_for except [corrections.save]

// No route changes a member's level without seeing to their shifts' trainees.
claim before access.qualifications_for(_) inside companions.change_member { true }

fn add_routes(edit router: http.Router<access.Bearer>) {
  institutes.add_routes(edit router)
  members.add_routes(edit router)
  jobs.add_routes(edit router)
  qualifications.add_routes(edit router)
  periods.add_routes(edit router)
  shifts.add_routes(edit router)
  quotas.add_routes(edit router)
  bookings.add_routes(edit router)
  report.add_routes(edit router)
  swaps.add_routes(edit router)
  corrections.add_routes(edit router)
  router.health("/healthz", reaches_database)
}

// A database that has gone silent gives no error, so this has a time limit of its own.
fn reaches_database() -> Bool {
  _ = tasks.limit_waits(2s, () => db.one<Int>("select 1")) catch _ { return false }
  true
}

// HOSTS lists the names that the server answers to, and DATABASE_URL names the database.
fn main() {
  system.private_file_modes()
  host = settings.host("HOST") else "127.0.0.1"
  port = settings.port("PORT") else 8080
  coordinator_token =
    Keys.get("COORDINATOR_TOKEN") else fail config.invalid("COORDINATOR_TOKEN", "it isn't set")
  if not keys.has_min_size(coordinator_token, 16) {
    fail config.invalid("COORDINATOR_TOKEN", "it's under 16 bytes, so it could be guessed")
  }

  http_config = http.Config { max_body: 65_536, staff_role: access.coordinator_rank }

  // Check the settings first, since a migration can't be undone.
  http_config.validate(host)

  // Transactions behave as if they ran one at a time, across all copies of the server. Each
  // handler relies on this to keep what it has checked true until it commits.
  var opened = db.open_from_settings(db.all_serializable())
  opened.migrate<database.Migrations>()

  cores.each(config.core_count(port), _ => {
    with Db = opened {
      http.serve(
        host,
        port,
        http_config,
        request => access.sign_in(request, coordinator_token),
        http.json_errors,
        add_routes,
      )
    }
  })
}
