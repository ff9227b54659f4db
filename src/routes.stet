// The server's routes.
import server/backend
import server/http
import ./account
import ./account_mail
import ./attendance
import ./board
import ./catching_up
import ./outbox
import ./people
import ./planning
import ./reminders
import ./reset
import ./screenings
import ./state { database }
import ./talks
import ./topics
import ./watching

pub fn config() -> http.Config {
  http.Config {
    logged_params: ["id"],  // The log shows each mutation's id, so it mustn't be a secret.
  }
}

// A file's add_routes serves its queries and mutations.
pub fn add(edit router: backend.Router) {
  account.add_routes(edit router)
  attendance.add_routes(edit router)
  board.add_routes(edit router)
  catching_up.add_routes(edit router)
  people.add_routes(edit router)
  planning.add_routes(edit router)
  reminders.add_routes(edit router)
  reset.add_routes(edit router)
  screenings.add_routes(edit router)
  talks.add_routes(edit router)
  topics.add_routes(edit router)
  watching.add_routes(edit router)
  backend.add_sign_out(edit router, database)
  router.background(() => account_mail.send_links(database))
  router.background(() => outbox.deliver())
}

// Says who sent each request.
pub fn identify(request: backend.Credentials) -> backend.Identity {
  backend.identify(request, database.members())
}
