// The server's routes.
import server/backend
import server/http
import ./account
import ./account_mail
import ./asking
import ./catalog
import ./desk
import ./indexing
import ./messages
import ./people
import ./refiling
import ./replies
import ./reply_mail
import ./research
import ./reset
import ./returns
import ./searching
import ./source_uses
import ./state { database }
import ./unindexed
import ./wanted

// To keep one user from filling the server, add `calls_per_tenant` (`stet doc OVERLOAD`).
pub fn config() -> http.Config {
  http.Config {
    logged_params: ["id"],  // The log shows each mutation's id, so it mustn't be a secret.
  }
}

// A file's add_routes serves its queries and mutations.
pub fn add(edit router: backend.Router) {
  account.add_routes(edit router)
  asking.add_routes(edit router)
  catalog.add_routes(edit router)
  desk.add_routes(edit router)
  indexing.add_routes(edit router)
  messages.add_routes(edit router)
  people.add_routes(edit router)
  refiling.add_routes(edit router)
  replies.add_routes(edit router)
  research.add_routes(edit router)
  reset.add_routes(edit router)
  returns.add_routes(edit router)
  searching.add_routes(edit router)
  source_uses.add_routes(edit router)
  unindexed.add_routes(edit router)
  wanted.add_routes(edit router)
  backend.add_sign_out(edit router, database)
  router.background(() => account_mail.send_codes(database))
  router.background(() => account_mail.send_links(database))
  router.background(() => reply_mail.send_notices())
}

// Says who sent each request.
pub fn identify(request: backend.Credentials) -> backend.Identity {
  backend.identify(request, database.members())
}
