// The server's routes.
import server/backend
import server/http
import ./account
import ./account_mail
import ./apartments
import ./descents
import ./my_home
import ./my_hours
import ./people
import ./reset
import ./residents
import ./server_clock
import ./setup
import ./state { database }
import ./strips

// To keep one user from filling the server, add `calls_per_tenant` (`stet doc OVERLOAD`).
pub fn config() -> http.Config {
  http.Config {
    logged_params: ["id"],  // The log shows each mutation's id, so it mustn't be a secret.
  }
}

// A file's add_routes serves its queries and mutations.
pub fn add(edit router: backend.Router) {
  account.add_routes(edit router)
  apartments.add_routes(edit router)
  descents.add_routes(edit router)
  my_home.add_routes(edit router)
  my_hours.add_routes(edit router)
  people.add_routes(edit router)
  reset.add_routes(edit router)
  residents.add_routes(edit router)
  server_clock.add_routes(edit router)
  setup.add_routes(edit router)
  strips.add_routes(edit router)
  backend.add_sign_out(edit router, database)
  router.background(() => account_mail.send_codes(database))
  router.background(() => account_mail.send_links(database))
}

// Says who sent each request.
pub fn identify(request: backend.Credentials) -> backend.Identity {
  backend.identify(request, database.members())
}
