// The server's routes.
import system
import server/backend
import server/http
import ./account
import ./account_mail
import ./book
import ./cars
import ./fits
import ./kinds
import ./logbook
import ./parts
import ./people
import ./reports
import ./reset
import ./state { database }

// To keep one user from filling the server, add `calls_per_tenant` (`stet doc OVERLOAD`).
pub fn config() -> http.Config {
  http.Config {
    max_body: 65_536,       // The largest call has a part's notes twice, and is under half of this.
    logged_params: ["id"],  // The log shows each mutation's id, so it mustn't be a secret.
  }
}

// Disabling someone withdraws all their invitations at once. Under the usual limits on a request,
// they could prevent that by sending enough of them.
const room_to_withdraw = http.Options { memory: system.no_limit, cpu: 30s }

// A file's add_routes serves its queries and mutations.
pub fn add(edit router: backend.Router) {
  account.add_routes(edit router)
  book.add_routes(edit router)
  cars.add_routes(edit router)
  fits.add_routes(edit router)
  kinds.add_routes(edit router)
  logbook.add_routes(edit router)
  parts.add_routes(edit router)
  router.with(room_to_withdraw, group => people.add_routes(edit group))
  reports.add_routes(edit router)
  reset.add_routes(edit router)
  backend.add_sign_out(edit router, database)
  router.background(() => account_mail.send_codes(database))
  router.background(() => account_mail.send_links(database))
}

// Says who sent each request.
pub fn identify(request: backend.Credentials) -> backend.Identity {
  backend.identify(request, database.members())
}
