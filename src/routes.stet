// The server's routes.
import server/backend
import server/http
import ./account
import ./account_mail
import ./allowance
import ./clerks
import ./contracts
import ./pay_run_file
import ./pay_runs
import ./people
import ./reports
import ./reset
import ./review
import ./routine_reports
import ./sheets
import ./state { database }
import ./team

// An account's calls aren't limited here, which is one of the limits in README.md.
pub fn config() -> http.Config {
  http.Config {
    logged_params: ["id"],  // The log names the account that a change in people.stet was made to.
  }
}

// A file's add_routes serves its queries and mutations.
pub fn add(edit router: backend.Router) {
  account.add_routes(edit router)
  allowance.add_routes(edit router)
  clerks.add_routes(edit router)
  contracts.add_routes(edit router)
  pay_run_file.add_route(edit router)
  pay_runs.add_routes(edit router)
  people.add_routes(edit router)
  reports.add_routes(edit router)
  reset.add_routes(edit router)
  review.add_routes(edit router)
  routine_reports.add_routes(edit router)
  sheets.add_routes(edit router)
  team.add_routes(edit router)
  backend.add_sign_out(edit router, database)
  router.background(() => account_mail.send_links(database))
}

// Says who sent each request.
pub fn identify(request: backend.Credentials) -> backend.Identity {
  backend.identify(request, database.members())
}
