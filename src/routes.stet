// The server's routes.
import server/backend
import server/http
import server/verbs { Verbs }
import ./account
import ./account_mail
import ./attachments
import ./delegating
import ./desk
import ./history
import ./holidays
import ./outlines
import ./overview
import ./parts
import ./people
import ./reset
import ./reviewing
import ./scheduling
import ./state { database }
import ./work_mail
import ./workloads

// To keep one user from filling the server, add `calls_per_tenant` (`stet doc OVERLOAD`).
pub fn config() -> http.Config {
  http.Config {
    logged_params: ["id"],  // The log shows each mutation's id, so it mustn't be a secret.
  }
}

// A file's add_routes serves its queries and mutations.
pub fn add(edit router: backend.Router) {
  account.add_routes(edit router)
  attachments.add_routes(edit router)
  delegating.add_routes(edit router)
  desk.add_routes(edit router)
  history.add_routes(edit router)
  holidays.add_routes(edit router)
  outlines.add_routes(edit router)
  overview.add_routes(edit router)
  parts.add_routes(edit router)
  people.add_routes(edit router)
  reset.add_routes(edit router)
  reviewing.add_routes(edit router)
  scheduling.add_routes(edit router)
  workloads.add_routes(edit router)
  router.stream("GET /files/:chain_id/:number/:id", attachments.send)
  backend.add_sign_out(edit router, database)
  router.background(() => account_mail.send_links(database))
  router.background(() => work_mail.send_queued())
}

// Says who sent each request.
pub fn identify(request: backend.Credentials) -> backend.Identity {
  backend.identify(request, database.members())
}
