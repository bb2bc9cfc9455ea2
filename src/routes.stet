// The server's routes.
import server/backend
import server/http
import ./account
import ./account_mail
import ./branches
import ./classes
import ./closures
import ./demand
import ./invitations
import ./matching
import ./member_mail
import ./mine
import ./people
import ./places
import ./progress
import ./publishing
import ./rankings
import ./regulars
import ./reset
import ./rosters
import ./state { database }

// To keep one user from filling the server, add `calls_per_tenant` (`stet doc OVERLOAD`).
pub fn config() -> http.Config {
  http.Config {
    logged_params: ["id"],  // The log shows each mutation's id, so it mustn't be a secret.
  }
}

// A file's add_routes serves its queries and mutations.
pub fn add(edit router: backend.Router) {
  account.add_routes(edit router)
  branches.add_routes(edit router)
  classes.add_routes(edit router)
  closures.add_routes(edit router)
  demand.add_routes(edit router)
  matching.add_routes(edit router)
  mine.add_routes(edit router)
  people.add_routes(edit router)
  places.add_routes(edit router)
  progress.add_routes(edit router)
  publishing.add_routes(edit router)
  rankings.add_routes(edit router)
  regulars.add_routes(edit router)
  reset.add_routes(edit router)
  rosters.add_routes(edit router)
  backend.add_sign_out(edit router, database)
  router.background(() => account_mail.send_codes(database))
  router.background(() => account_mail.send_links(database))
  router.background(() => invitations.renew_requested())
  router.background(() => member_mail.send_queued())
}

// Says who sent each request.
pub fn identify(request: backend.Credentials) -> backend.Identity {
  backend.identify(request, database.members())
}
