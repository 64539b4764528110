// The server's routes.
import server/backend
import server/http
import ./account
import ./account_mail
import ./board
import ./calendar
import ./checklist
import ./deliveries
import ./departments
import ./excuses
import ./gate
import ./jobs
import ./loads
import ./outstanding
import ./people
import ./proposals
import ./reset
import ./state { database }
import ./stores

pub fn config() -> http.Config {
  http.Config {
    logged_params: ["id"],  // The log shows each mutation's id, so it mustn't be a secret.
  }
}

// A file's add_routes serves its queries and mutations.
pub fn add(edit router: backend.Router) {
  account.add_routes(edit router)
  board.add_routes(edit router)
  calendar.add_routes(edit router)
  checklist.add_routes(edit router)
  departments.add_routes(edit router)
  excuses.add_routes(edit router)
  gate.add_routes(edit router)
  jobs.add_routes(edit router)
  loads.add_routes(edit router)
  outstanding.add_routes(edit router)
  people.add_routes(edit router)
  proposals.add_routes(edit router)
  reset.add_routes(edit router)
  stores.add_routes(edit router)
  backend.add_sign_out(edit router, database)
  router.background(() => account_mail.send_codes(database))
  router.background(() => account_mail.send_links(database))
  router.background(() => deliveries.watch_queue())
}

// Says who sent each request.
pub fn identify(request: backend.Credentials) -> backend.Identity {
  backend.identify(request, database.members())
}
