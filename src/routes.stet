// The server's routes.
import server/backend
import server/http
import ./account
import ./account_mail
import ./corrections
import ./directory
import ./handovers
import ./manuscripts
import ./months
import ./people
import ./register
import ./reset
import ./samples
import ./sets
import ./state { database }

pub fn config() -> http.Config { http.Config {} }

// A file's add_routes serves its queries and mutations.
pub fn add(edit router: backend.Router) {
  account.add_routes(edit router)
  corrections.add_routes(edit router)
  directory.add_routes(edit router)
  handovers.add_routes(edit router)
  manuscripts.add_routes(edit router)
  months.add_routes(edit router)
  people.add_routes(edit router)
  register.add_routes(edit router)
  reset.add_routes(edit router)
  samples.add_routes(edit router)
  sets.add_routes(edit router)
  backend.add_sign_out(edit router, database)
  router.background(() => account_mail.send_codes(database))
  router.background(() => account_mail.send_links(database))
}

// Says who sent each request.
pub fn identify(request: backend.Credentials) -> backend.Identity {
  backend.identify(request, database.members())
}
