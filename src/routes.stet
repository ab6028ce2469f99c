// The server's routes.
import server/backend
import server/http
import server/verbs { Verbs }
import ./account
import ./account_mail
import ./assigning
import ./certificates
import ./checking
import ./courses
import ./people
import ./preview
import ./records
import ./regrouping
import ./requirements
import ./reset
import ./state { database }
import ./team

// To keep one user from filling the server, add `calls_per_tenant` (`stet doc OVERLOAD`).
pub fn config() -> http.Config {
  http.Config {
    logged_params: ["id"],  // The log shows each mutation's id, so it mustn't be a secret.
  }
}

// A file's add_routes serves its queries and mutations.
pub fn add(edit router: backend.Router) {
  account.add_routes(edit router)
  assigning.add_routes(edit router)
  certificates.add_routes(edit router)
  checking.add_routes(edit router)
  courses.add_routes(edit router)
  people.add_routes(edit router)
  preview.add_routes(edit router)
  records.add_routes(edit router)
  regrouping.add_routes(edit router)
  requirements.add_routes(edit router)
  reset.add_routes(edit router)
  team.add_routes(edit router)
  router.stream("GET /certificates/:id", certificates.send)
  backend.add_sign_out(edit router, database)
  router.background(() => account_mail.send_links(database))
}

// Says who sent each request.
pub fn identify(request: backend.Credentials) -> backend.Identity {
  backend.identify(request, database.members())
}
