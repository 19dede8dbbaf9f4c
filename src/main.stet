// Starts the server, which embeds the built page. Its settings are HOST, PORT, HOSTS, DATA,
// STET_BEHIND_PROXY, ADMIN_EMAIL, ADMIN_PASSWORD and those in mail_settings.stet.

import cores
import settings
import system
import server/backend
import server/built_page
import server/compression
import server/config
import server/earlier_pages
import server/http
import server/private_rows
import server/saved_state
import ./access
import ./board
import ./days
import ./people
import ./routes
import ./secrecy
import ./stand_in
import ./state { database }

// A hand is seen only by its owner, by the job that plays for them, and by the store's rules.
claim never uses private_rows.read_as except [
  access.own_hand,
  access.overdue_hand,
  state.State.rules,
]

// Nothing else can even fetch one, and so no other request's reply or refusal can depend on one.
claim never uses state.State.hands except [access.own_hand, access.overdue_hand, state.State.rules]

// secrecy.stet proves that these two requests tell nothing about anyone else's hand.
claim never uses access.own_hand except [board.show, days.take_turn]
claim never uses access.overdue_hand except [stand_in.take_turns]

fn main() {
  system.private_file_modes()  // so that this machine's other users can't read what it saves
  host = settings.host("HOST") else "127.0.0.1"
  port = settings.port("PORT") else 8080
  routes.config().validate(host)  // so that a bad setting stops it before it upgrades the data
  var page = built_page.load()
  with saved_state.Store = database.open(state.store_options) {
    // After a deploy, a returning visitor then downloads only what has changed in the scripts.
    earlier_pages.remember(edit page, database.upload_folder().path)
    people.add_first_admin()

    // Up to four cores serve requests. They share what's provided above, and each has its own
    // copy of anything that's created inside this call (stet doc SERVICE.cores).
    cores.each(config.core_count(port), _ => {
      http.serve(
        host,
        port,
        routes.config(),
        routes.identify,
        backend.error_response,
        store: database.upkeep(),
        router => {
          routes.add(edit router)

          router.public_page("GET /*", page)
          router.health("/healthz", () => true)
        },
        order: compression.Gzipped(),
      )
    })
  }
}
