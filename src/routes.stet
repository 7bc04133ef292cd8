// The server's routes.
import server/backend
import server/http
import ./account
import ./account_mail
import ./consent
import ./families
import ./people
import ./prompts
import ./records
import ./register
import ./reset
import ./sections
import ./state { database }
import ./understanding
import ./witnessing

pub fn config() -> http.Config {
  http.Config {
    logged_params: ["id"],  // The log shows each mutation's id, so it mustn't be a secret.
  }
}

// A file's add_routes serves its queries and mutations.
pub fn add(edit router: backend.Router) {
  account.add_routes(edit router)
  consent.add_routes(edit router)
  families.add_routes(edit router)
  people.add_routes(edit router)
  prompts.add_routes(edit router)
  records.add_routes(edit router)
  register.add_routes(edit router)
  reset.add_routes(edit router)
  sections.add_routes(edit router)
  understanding.add_routes(edit router)
  witnessing.add_routes(edit router)
  backend.add_sign_out(edit router, database)
  router.background(() => account_mail.send_links(database))
}

// Says who sent each request.
pub fn identify(request: backend.Credentials) -> backend.Identity {
  backend.identify(request, database.members())
}
