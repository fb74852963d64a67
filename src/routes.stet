// The server's routes.
import server/backend
import server/http
import ./account
import ./account_mail
import ./advice
import ./contexts
import ./decisions
import ./groups
import ./history
import ./in_effect
import ./lists
import ./people
import ./proposals
import ./proposing
import ./queue
import ./reset
import ./state { database }
import ./tools

// To keep one user from filling the server, add `calls_per_tenant` (`stet doc OVERLOAD`).
pub fn config() -> http.Config {
  http.Config {
    logged_params: ["id"],  // The log shows each mutation's id, so it mustn't be a secret.
  }
}

// A file's add_routes serves its queries and mutations.
pub fn add(edit router: backend.Router) {
  account.add_routes(edit router)
  advice.add_routes(edit router)
  contexts.add_routes(edit router)
  decisions.add_routes(edit router)
  groups.add_routes(edit router)
  history.add_routes(edit router)
  in_effect.add_routes(edit router)
  lists.add_routes(edit router)
  people.add_routes(edit router)
  proposals.add_routes(edit router)
  proposing.add_routes(edit router)
  queue.add_routes(edit router)
  reset.add_routes(edit router)
  tools.add_routes(edit router)
  backend.add_sign_out(edit router, database)
  router.background(() => account_mail.send_links(database))
}

// Says who sent each request.
pub fn identify(request: backend.Credentials) -> backend.Identity {
  backend.identify(request, database.members())
}
