// Starts the server, which embeds the built page. Its settings are HOST, PORT, HOSTS, DATA,
// STET_BEHIND_PROXY, ADMIN_EMAIL, ADMIN_PASSWORD and those in mail_settings.stet.

import calls
import cores
import settings
import system
import server/backend
import server/built_page
import server/compression
import server/config
import server/earlier_pages
import server/http
import server/private_rows
import server/saved_state
import ./access
import ./decisions
import ./model/past  // for its proofs
import ./model/screening
import ./notes
import ./people
import ./privacy  // for its proofs
import ./ready
import ./routes
import ./state { database }

// Only these can look inside a private row. This doesn't cover a copy that they give out.
claim never uses private_rows.read_as except [
  access.read_film,
  access.read_history,
  access.read_notes,
  state.State.rules,
]

// No other query, mutation or job can so much as count the notes, or ask the query that lists them.
// privacy.stet proves that these three refuse a student.
claim never uses state.State.secret_notes except [notes.list, notes.add, notes.delete]
claim never uses notes.list except [notes.add_routes]

// Nor can any read an agreement, except through the one function that refuses a student.
claim never uses state.State.secret_agreements except [access.agreements]

// Only these make a decision, and each claims that it's for the list which the adviser sent. A
// later mutation can't get past `State.rules` by filling in the film's current revision itself.
claim never uses screening.Decision.new except [decisions.clear, decisions.decline, ready.clear]
claim never uses calls.Seen.of

fn main() {
  system.private_file_modes()  // so that this machine's other users can't read what it saves
  host = settings.host("HOST") else "127.0.0.1"
  port = settings.port("PORT") else 8080
  routes.config().validate(host)  // so that a bad setting stops it before it upgrades the data
  var page = built_page.load()
  with saved_state.Store = database.open(state.store_options) {
    // After a deploy, a returning visitor then downloads only what has changed in the scripts.
    earlier_pages.remember(edit page, database.upload_folder().path)
    people.add_first_admin()

    // Up to four cores serve requests. They share what's provided above, and each has its own
    // copy of anything that's created inside this call (stet doc SERVICE.cores).
    cores.each(config.core_count(port), _ => {
      http.serve(
        host,
        port,
        routes.config(),
        routes.identify,
        backend.error_response,
        store: database.upkeep(),
        router => {
          routes.add(edit router)

          router.public_page("GET /*", page)
          router.health("/healthz", () => true)
        },
        order: compression.Gzipped(),
      )
    })
  }
}
