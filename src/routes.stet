// The server's routes.
import zone { Zone }
import server/backend
import server/http
import ./account
import ./account_mail
import ./bills
import ./calendar
import ./desk
import ./fleet
import ./jobs
import ./machines
import ./orders
import ./owner_mail
import ./people
import ./quotes
import ./repairs
import ./reports
import ./reset
import ./retirements
import ./small_estimates
import ./state { database }
import ./verdicts

// To keep one user from filling the server, add `calls_per_tenant` (`stet doc OVERLOAD`).
pub fn config() -> http.Config {
  http.Config {
    logged_params: ["id"],  // The log shows each mutation's id, so it mustn't be a secret.
  }
}

// A file's add_routes serves its queries and mutations.
pub fn add(edit router: backend.Router, time_zone: Zone) {
  claim never uses calendar.save_offset

  account.add_routes(edit router)
  bills.add_routes(edit router)
  desk.add_routes(edit router)
  fleet.add_routes(edit router)
  jobs.add_routes(edit router)
  machines.add_routes(edit router)
  orders.add_routes(edit router)
  people.add_routes(edit router)
  quotes.add_routes(edit router)
  repairs.add_routes(edit router)
  reports.add_routes(edit router)
  reset.add_routes(edit router)
  retirements.add_routes(edit router)
  small_estimates.add_routes(edit router)
  verdicts.add_routes(edit router)
  backend.add_sign_out(edit router, database)
  router.background(() => account_mail.send_links(database))
  router.background(() => owner_mail.send_reminders())
  router.background(() => owner_mail.send_overruns())
  router.background(() => owner_mail.remind_each_morning(time_zone))
  router.background(() => calendar.follow_clock_changes(time_zone))
}

// Says who sent each request.
pub fn identify(request: backend.Credentials) -> backend.Identity {
  backend.identify(request, database.members())
}
