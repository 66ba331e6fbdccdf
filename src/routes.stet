// The server's routes.
import server/backend
import server/http
import ./account
import ./account_mail
import ./areas
import ./board
import ./closures
import ./day
import ./leaders
import ./passes
import ./people
import ./reset
import ./shifts
import ./sight
import ./site_log
import ./state { database }
import ./tools

pub fn config() -> http.Config {
  http.Config {
    logged_params: ["id"],  // The log shows each mutation's id, so it mustn't be a secret.
  }
}

// A file's add_routes serves its queries and mutations.
pub fn add(edit router: backend.Router) {
  account.add_routes(edit router)
  areas.add_routes(edit router)
  board.add_routes(edit router)
  closures.add_routes(edit router)
  day.add_routes(edit router)
  leaders.add_routes(edit router)
  passes.add_routes(edit router)
  people.add_routes(edit router)
  reset.add_routes(edit router)
  shifts.add_routes(edit router)
  sight.add_routes(edit router)
  site_log.add_routes(edit router)
  tools.add_routes(edit router)
  backend.add_sign_out(edit router, database)
  day.add_jobs(edit router)
  router.background(() => account_mail.send_codes(database))
  router.background(() => account_mail.send_links(database))
}

// Says who sent each request.
pub fn identify(request: backend.Credentials) -> backend.Identity {
  backend.identify(request, database.members())
}
