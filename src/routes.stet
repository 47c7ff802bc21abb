// The server's routes.
import server/backend
import server/http
import server/jobs
import ./account
import ./account_mail
import ./book
import ./cars
import ./finder
import ./fits
import ./holds
import ./kinds
import ./logbook
import ./my_spares
import ./parts
import ./people
import ./reminders
import ./reports
import ./reset
import ./spares
import ./state { database }

// To keep one user from filling the server, add `calls_per_tenant` (`stet doc OVERLOAD`).
pub fn config() -> http.Config {
  http.Config {
    max_body: 65_536,       // The largest call has a part's notes twice, and is under half of this.
    logged_params: ["id"],  // The log shows each mutation's id, so it mustn't be a secret.
  }
}

// A file's add_routes serves its queries and mutations.
pub fn add(edit router: backend.Router) {
  account.add_routes(edit router)
  book.add_routes(edit router)
  cars.add_routes(edit router)
  finder.add_routes(edit router)
  fits.add_routes(edit router)
  holds.add_routes(edit router)
  kinds.add_routes(edit router)
  logbook.add_routes(edit router)
  my_spares.add_routes(edit router)
  parts.add_routes(edit router)
  people.add_routes(edit router)
  reminders.add_routes(edit router)
  reports.add_routes(edit router)
  reset.add_routes(edit router)
  spares.add_routes(edit router)
  backend.add_sign_out(edit router, database)
  router.background(() => account_mail.send_codes(database))
  router.background(() => account_mail.send_links(database))
  router.background(
    () => jobs.when_due(database, db => db.holds.times(it => it.ends), holds.expire)
  )
}

// Says who sent each request.
pub fn identify(request: backend.Credentials) -> backend.Identity {
  backend.identify(request, database.members())
}
