// The server's routes.
import server/backend
import server/http
import ./account
import ./account_mail
import ./agreements
import ./amendments
import ./decisions
import ./desk
import ./films
import ./history
import ./items
import ./notes
import ./people
import ./permissions
import ./reach
import ./ready
import ./reset
import ./screenings
import ./state { database }
import ./status_mail

pub fn config() -> http.Config {
  http.Config {
    logged_params: ["id"],  // The log shows each mutation's id, so it mustn't be a secret.
  }
}

// These routes work on many films at once. An agreement's are sent up to 200 whole items.
const many_films = http.Options { max_body: 4 << 20, memory: 2 << 30, cpu: 60s }

// These hold several copies of a film, whose row may be up to 64 MiB.
const whole_film = http.Options { memory: 1 << 30 }

// A file's add_routes serves its queries and mutations.
pub fn add(edit router: backend.Router) {
  account.add_routes(edit router)
  router.with(many_films, group => {
    agreements.add_routes(edit group)
    amendments.add_routes(edit group)
    ready.add_routes(edit group)
  })

  router.with(whole_film, group => {
    decisions.add_routes(edit group)
    films.add_routes(edit group)
    history.add_routes(edit group)
    items.add_routes(edit group)
    notes.add_routes(edit group)
    permissions.add_routes(edit group)
    reach.add_routes(edit group)
    screenings.add_routes(edit group)
  })

  desk.add_routes(edit router)
  people.add_routes(edit router)
  reset.add_routes(edit router)
  backend.add_sign_out(edit router, database)
  router.background(() => account_mail.send_codes(database))
  router.background(() => account_mail.send_links(database))
  router.background(() => status_mail.send_queued())
}

// Says who sent each request.
pub fn identify(request: backend.Credentials) -> backend.Identity {
  backend.identify(request, database.members())
}
