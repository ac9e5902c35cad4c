// The server's routes.
import server/backend
import server/http
import ./account
import ./account_mail
import ./final_days
import ./fleet
import ./ledger
import ./logbook
import ./news
import ./notices
import ./office
import ./people
import ./reports
import ./reset
import ./roll_call
import ./state { database }

pub fn config() -> http.Config {
  http.Config {
    logged_params: ["id"],  // The log shows each mutation's id, so it mustn't be a secret.
  }
}

// A file's add_routes serves its queries and mutations.
pub fn add(edit router: backend.Router) {
  account.add_routes(edit router)
  fleet.add_routes(edit router)
  ledger.add_routes(edit router)
  logbook.add_routes(edit router)
  news.add_routes(edit router)
  notices.add_routes(edit router)
  office.add_routes(edit router)
  people.add_routes(edit router)
  reports.add_routes(edit router)
  reset.add_routes(edit router)
  roll_call.add_routes(edit router)
  backend.add_sign_out(edit router, database)
  router.background(() => account_mail.send_links(database))
  router.background(() => final_days.mark_each_midnight())
}

// Says who sent each request.
pub fn identify(request: backend.Credentials) -> backend.Identity {
  backend.identify(request, database.members())
}
