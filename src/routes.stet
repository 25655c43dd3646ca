// The server's routes.
import server/backend
import server/http
import ./account
import ./account_mail
import ./agenda
import ./imports
import ./months
import ./negotiation
import ./pairing
import ./purchases
import ./repayments
import ./repeats
import ./reset
import ./several
import ./shared
import ./standing_rules
import ./state { database }
import ./take_backs

pub fn config() -> http.Config {
  http.Config {
    logged_params: ["id"],  // The log shows each mutation's id, so it mustn't be a secret.
  }
}

// A file's add_routes serves its queries and mutations.
pub fn add(edit router: backend.Router) {
  account.add_routes(edit router)
  agenda.add_routes(edit router)
  imports.add_routes(edit router)
  months.add_routes(edit router)
  negotiation.add_routes(edit router)
  pairing.add_routes(edit router)
  purchases.add_routes(edit router)
  repayments.add_routes(edit router)
  repeats.add_routes(edit router)
  reset.add_routes(edit router)
  several.add_routes(edit router)
  shared.add_routes(edit router)
  standing_rules.add_routes(edit router)
  take_backs.add_routes(edit router)
  backend.add_sign_out(edit router, database)
  router.background(() => account_mail.send_codes(database))
  router.background(() => account_mail.send_links(database))
}

// Says who sent each request.
pub fn identify(request: backend.Credentials) -> backend.Identity {
  backend.identify(request, database.members())
}
