// The server's routes.
import error
import server/auth
import server/backend
import server/http
import ./access
import ./account
import ./account_mail
import ./consent
import ./families
import ./people
import ./prompts
import ./records
import ./register
import ./reset
import ./sections
import ./state { database }
import ./takeovers
import ./understanding
import ./witnessing

pub fn config() -> http.Config {
  http.Config {
    logged_params: ["id"],  // The log shows each mutation's id, so it mustn't be a secret.
  }
}

// A file's add_routes serves its queries and mutations.
pub fn add(edit router: backend.Router) {
  account.add_routes(edit router)
  consent.add_routes(edit router)
  families.add_routes(edit router)
  people.add_routes(edit router)
  prompts.add_routes(edit router)
  records.add_routes(edit router)
  register.add_routes(edit router)
  reset.add_routes(edit router)
  sections.add_routes(edit router)
  takeovers.add_routes(edit router)
  understanding.add_routes(edit router)
  witnessing.add_routes(edit router)
  backend.add_sign_out(edit router, database)
  router.background(() => account_mail.send_links(database))
}

// Says who sent each request, and keeps a witness's sign-in to the calls that it's for.
pub fn identify(request: backend.Credentials) -> backend.Identity {
  identity = backend.identify(request, database.members())
  sent = request.without_body()
  is_witness_only = access.is_witness_only(sent) catch e { return :failed(e) }
  if not is_witness_only or access.is_open_to_witness(sent.path) { return identity }

  // No route takes this kind of caller.
  auth.restrict_to_routes_of_kind("witness", identity)
}

// A caller of the wrong kind would get 401, which tells the page that their session has ended.
pub fn error_response(request: backend.Request, failure: error.Error) -> http.Response {
  if failure.cause != :sign_in_refused("kind") { return backend.error_response(request, failure) }
  refusal = error.forbidden("Sign in again to use this screen.", code: "witness_only")
  backend.error_response(request, refusal)
}
