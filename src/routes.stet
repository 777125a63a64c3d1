// The server's routes.
import server/backend
import server/http
import ./account
import ./account_mail
import ./attendance
import ./days_away
import ./family
import ./notice_mail
import ./offer_mail
import ./offering
import ./overview
import ./people
import ./places
import ./planning
import ./reminders
import ./reset
import ./room
import ./roster
import ./schedule
import ./sheet
import ./state { database }

// To keep one user from filling the server, add `calls_per_tenant` (`stet doc OVERLOAD`).
pub fn config() -> http.Config {
  http.Config {
    logged_params: ["id"],  // The log shows each mutation's id, so it mustn't be a secret.
  }
}

// A file's add_routes serves its queries and mutations.
pub fn add(edit router: backend.Router) {
  account.add_routes(edit router)
  attendance.add_routes(edit router)
  days_away.add_routes(edit router)
  family.add_routes(edit router)
  overview.add_routes(edit router)
  people.add_routes(edit router)
  places.add_routes(edit router)
  planning.add_routes(edit router)
  reset.add_routes(edit router)
  room.add_routes(edit router)
  roster.add_routes(edit router)
  schedule.add_routes(edit router)
  sheet.add_routes(edit router)
  backend.add_sign_out(edit router, database)
  router.background(() => offering.watch_deadlines())
  router.background(() => offer_mail.watch_waits())
  router.background(() => reminders.watch_times())
  notice_mail.add_jobs(edit router)
  router.background(() => account_mail.send_codes(database))
  router.background(() => account_mail.send_links(database))
}

// Says who sent each request.
pub fn identify(request: backend.Credentials) -> backend.Identity {
  backend.identify(request, database.members())
}
