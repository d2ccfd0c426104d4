// The server's routes.
import server/backend
import server/http
import ./absences
import ./account
import ./account_mail
import ./also_asked
import ./asking
import ./book
import ./crews
import ./desk
import ./entries
import ./harvests
import ./households
import ./newcomers
import ./people
import ./proposals
import ./rescheduling
import ./reset
import ./state { database }
import ./today

// To keep one user from filling the server, add `calls_per_tenant` (`stet doc OVERLOAD`).
pub fn config() -> http.Config {
  http.Config {
    logged_params: ["id"],  // The log shows each mutation's id, so it mustn't be a secret.
  }
}

// A file's add_routes serves its queries and mutations.
pub fn add(edit router: backend.Router) {
  absences.add_routes(edit router)
  account.add_routes(edit router)
  also_asked.add_routes(edit router)
  asking.add_routes(edit router)
  book.add_routes(edit router)
  crews.add_routes(edit router)
  desk.add_routes(edit router)
  entries.add_routes(edit router)
  harvests.add_routes(edit router)
  households.add_routes(edit router)
  newcomers.add_routes(edit router)
  people.add_routes(edit router)
  proposals.add_routes(edit router)
  rescheduling.add_routes(edit router)
  reset.add_routes(edit router)
  today.add_routes(edit router)
  backend.add_sign_out(edit router, database)
  router.background(() => account_mail.send_codes(database))
  router.background(() => account_mail.send_links(database))
}

// Says who sent each request.
pub fn identify(request: backend.Credentials) -> backend.Identity {
  backend.identify(request, database.members())
}
