// The server's routes.
import server/backend
import server/http
import ./account
import ./account_mail
import ./book
import ./coming_votes
import ./comments
import ./house
import ./minutes
import ./motions
import ./moves
import ./open_votes
import ./people
import ./reset
import ./residents
import ./rule_page
import ./state { database }
import ./voting

// To keep one user from filling the server, add `calls_per_tenant` (`stet doc OVERLOAD`).
pub fn config() -> http.Config {
  http.Config {
    logged_params: ["id"],  // The log shows each mutation's id, so it mustn't be a secret.
  }
}

// A file's add_routes serves its queries and mutations.
pub fn add(edit router: backend.Router) {
  account.add_routes(edit router)
  book.add_routes(edit router)
  coming_votes.add_routes(edit router)
  comments.add_routes(edit router)
  house.add_routes(edit router)
  minutes.add_routes(edit router)
  motions.add_routes(edit router)
  moves.add_routes(edit router)
  open_votes.add_routes(edit router)
  people.add_routes(edit router)
  reset.add_routes(edit router)
  residents.add_routes(edit router)
  rule_page.add_routes(edit router)
  voting.add_routes(edit router)
  backend.add_sign_out(edit router, database)
  router.background(() => account_mail.send_codes(database))
  router.background(() => account_mail.send_links(database))
}

// Says who sent each request.
pub fn identify(request: backend.Credentials) -> backend.Identity {
  backend.identify(request, database.members())
}
