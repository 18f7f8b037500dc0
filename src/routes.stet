// The server's routes.
import server/backend
import server/http
import server/verbs { Verbs }
import ./account
import ./account_mail
import ./answering
import ./authoring
import ./buying
import ./extensions
import ./marked_wrong
import ./ordering
import ./people
import ./rechecking
import ./reports
import ./reset
import ./samples
import ./scores
import ./sets
import ./state { database }
import ./study

pub fn config() -> http.Config {
  http.Config {
    logged_params: ["id"],  // The log shows each mutation's id, so it mustn't be a secret.

    // So that nobody can fill the server. A tenant is one account, and may use five seconds' worth
    // at once.
    calls_per_tenant_per_second: 20,
  }
}

// A file's add_routes serves its queries and mutations.
pub fn add(edit router: backend.Router) {
  account.add_routes(edit router)
  answering.add_routes(edit router)
  authoring.add_routes(edit router)
  buying.add_routes(edit router)
  extensions.add_routes(edit router)
  marked_wrong.add_routes(edit router)
  ordering.add_routes(edit router)
  people.add_routes(edit router)
  rechecking.add_routes(edit router)
  reports.add_routes(edit router)
  reset.add_routes(edit router)
  samples.add_routes(edit router)
  scores.add_routes(edit router)
  sets.add_routes(edit router)
  study.add_routes(edit router)
  router.read("GET /scores.csv", scores.download)
  backend.add_sign_out(edit router, database)
  router.background(() => account_mail.send_codes(database))
  router.background(() => account_mail.send_links(database))
}

// Says who sent each request.
pub fn identify(request: backend.Credentials) -> backend.Identity {
  backend.identify(request, database.members())
}
