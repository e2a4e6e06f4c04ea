// The server's routes.
import server/backend
import server/http
import ./account
import ./account_mail
import ./email_switch
import ./endings
import ./game_mail
import ./games
import ./lobby
import ./notes
import ./outbox
import ./pairing
import ./people
import ./rematches
import ./requests
import ./reset
import ./standings
import ./state { database }

// To keep one user from filling the server, add `calls_per_tenant` to this.
pub fn config() -> http.Config {
  http.Config {
    logged_params: ["id"],  // The log shows each mutation's id, so it mustn't be a secret.
  }
}

// A file's add_routes serves its queries and mutations.
pub fn add(edit router: backend.Router) {
  account.add_routes(edit router)
  email_switch.add_routes(edit router)
  endings.add_routes(edit router)
  games.add_routes(edit router)
  lobby.add_routes(edit router)
  notes.add_routes(edit router)
  pairing.add_routes(edit router)
  people.add_routes(edit router)
  rematches.add_routes(edit router)
  requests.add_routes(edit router)
  reset.add_routes(edit router)
  standings.add_routes(edit router)
  backend.add_sign_out(edit router, database)
  router.background(() => account_mail.send_codes(database))
  router.background(() => account_mail.send_links(database))
  router.background(() => outbox.remind_when_due())
  router.background(() => game_mail.send_all())
}

// Says who sent each request.
pub fn identify(request: backend.Credentials) -> backend.Identity {
  backend.identify(request, database.members())
}
