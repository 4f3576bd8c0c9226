// The server's routes.
import server/backend
import server/http
import ./account
import ./account_mail
import ./albums
import ./board
import ./collecting
import ./expiry
import ./history
import ./offers
import ./organizing
import ./partners
import ./people
import ./reset
import ./state { database }
import ./swaps

// To keep one user from filling the server, add `calls_per_tenant` (`stet doc OVERLOAD`).
pub fn config() -> http.Config {
  http.Config {
    logged_params: ["id"],  // The log shows each mutation's id, so it mustn't be a secret.
  }
}

// A file's add_routes serves its queries and mutations.
pub fn add(edit router: backend.Router) {
  account.add_routes(edit router)
  albums.add_routes(edit router)
  board.add_routes(edit router)
  collecting.add_routes(edit router)
  history.add_routes(edit router)
  offers.add_routes(edit router)
  organizing.add_routes(edit router)
  partners.add_routes(edit router)
  people.add_routes(edit router)
  reset.add_routes(edit router)
  swaps.add_routes(edit router)
  backend.add_sign_out(edit router, database)
  router.background(() => account_mail.send_codes(database))
  router.background(() => account_mail.send_links(database))
  router.background(() => expiry.expire_when_due())
}

// Says who sent each request.
pub fn identify(request: backend.Credentials) -> backend.Identity {
  backend.identify(request, database.members())
}
