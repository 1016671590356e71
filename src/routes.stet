// The server's routes.
import server/backend
import server/http
import ./account
import ./account_mail
import ./checklists
import ./colleagues
import ./credentials
import ./departures
import ./history
import ./invitations
import ./keeper
import ./ledgers
import ./notices
import ./people
import ./requests
import ./reset
import ./state { database }
import ./storage

// To keep one user from filling the server, add `calls_per_tenant` (`stet doc OVERLOAD`).
pub fn config() -> http.Config {
  http.Config {
    logged_params: ["id"],  // The log shows each mutation's id, so it mustn't be a secret.
  }
}

// A file's add_routes serves its queries and mutations.
pub fn add(edit router: backend.Router) {
  account.add_routes(edit router)
  checklists.add_routes(edit router)
  colleagues.add_routes(edit router)
  credentials.add_routes(edit router)
  departures.add_routes(edit router)
  history.add_routes(edit router)
  invitations.add_routes(edit router)
  keeper.add_routes(edit router)
  ledgers.add_routes(edit router)
  people.add_routes(edit router)
  requests.add_routes(edit router)
  reset.add_routes(edit router)
  storage.add_routes(edit router)
  backend.add_sign_out(edit router, database)
  router.background(() => account_mail.send_links(database))
  router.background(() => notices.send_queued())
}

// Says who sent each request.
pub fn identify(request: backend.Credentials) -> backend.Identity {
  backend.identify(request, database.members())
}
