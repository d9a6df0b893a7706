// The server's routes.
import server/backend
import server/http
import ./account
import ./account_mail
import ./bench
import ./desk
import ./holds
import ./lenses
import ./matching
import ./people
import ./reset
import ./sets
import ./state { database }
import ./workshop

// To keep one user from filling the server, set `calls_per_tenant` here, which limits how many
// calls each account may have open at once.
pub fn config() -> http.Config {
  http.Config {
    logged_params: ["id"],  // The log shows each mutation's id, so it mustn't be a secret.
  }
}

// A file's add_routes serves its queries and mutations.
pub fn add(edit router: backend.Router) {
  account.add_routes(edit router)
  bench.add_routes(edit router)
  desk.add_routes(edit router)
  holds.add_routes(edit router)
  lenses.add_routes(edit router)
  matching.add_routes(edit router)
  people.add_routes(edit router)
  reset.add_routes(edit router)
  sets.add_routes(edit router)
  workshop.add_routes(edit router)
  backend.add_sign_out(edit router, database)
  router.background(() => account_mail.send_codes(database))
  router.background(() => account_mail.send_links(database))
}

// Says who sent each request.
pub fn identify(request: backend.Credentials) -> backend.Identity {
  backend.identify(request, database.members())
}
