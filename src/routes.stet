// The server's routes.
import server/backend
import server/http
import ./account
import ./account_mail
import ./contacts
import ./days
import ./estimates
import ./hearings
import ./participants
import ./people
import ./plans
import ./record
import ./reset
import ./state { database }
import ./stays
import ./timings
import ./witnesses

pub fn config() -> http.Config {
  http.Config {
    logged_params: ["id"],  // The log shows each mutation's id, so it mustn't be a secret.
  }
}

// A file's add_routes serves its queries and mutations.
pub fn add(edit router: backend.Router) {
  account.add_routes(edit router)
  contacts.add_routes(edit router)
  days.add_routes(edit router)
  estimates.add_routes(edit router)
  hearings.add_routes(edit router)
  participants.add_routes(edit router)
  people.add_routes(edit router)
  plans.add_routes(edit router)
  record.add_routes(edit router)
  reset.add_routes(edit router)
  stays.add_routes(edit router)
  timings.add_routes(edit router)
  witnesses.add_routes(edit router)
  backend.add_sign_out(edit router, database)
  router.background(() => account_mail.send_codes(database))
  router.background(() => account_mail.send_links(database))
}

// Says who sent each request.
pub fn identify(request: backend.Credentials) -> backend.Identity {
  backend.identify(request, database.members())
}
