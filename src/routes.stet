// The server's routes.
import server/backend
import server/http
import server/verbs { Verbs }
import ./account
import ./account_mail
import ./comments
import ./ensemble
import ./example
import ./invitations
import ./people
import ./pieces
import ./recordings
import ./rehearsals
import ./reset
import ./sections
import ./state { database }
import ./ticks

// To keep one user from filling the server, add `calls_per_tenant` (`stet doc OVERLOAD`).
pub fn config() -> http.Config {
  http.Config {
    logged_params: ["id"],  // The log shows each mutation's id, so it mustn't be a secret.
  }
}

// A file's add_routes serves its queries and mutations.
pub fn add(edit router: backend.Router) {
  account.add_routes(edit router)
  comments.add_routes(edit router)
  ensemble.add_routes(edit router)
  example.add_routes(edit router)
  invitations.add_routes(edit router)
  people.add_routes(edit router)
  pieces.add_routes(edit router)
  rehearsals.add_routes(edit router)
  reset.add_routes(edit router)
  sections.add_routes(edit router)
  ticks.add_routes(edit router)
  router.with(http.Options { time_limit: 10m }, slow => recordings.add_routes(edit slow))
  router.stream("GET /recordings/:piece_id/:rehearsal_id/:id", recordings.send)
  backend.add_sign_out(edit router, database)
  router.background(() => account_mail.send_codes(database))
  router.background(() => account_mail.send_links(database))
}

// Says who sent each request.
pub fn identify(request: backend.Credentials) -> backend.Identity {
  backend.identify(request, database.members())
}
