// Starts the server, which embeds the built page. Its settings are HOST, PORT, HOSTS, DATA,
// STET_BEHIND_PROXY, ADMIN_EMAIL, ADMIN_PASSWORD and those in mail_settings.stet.

import cores
import settings
import system
import server/backend
import server/built_page
import server/compression
import server/config
import server/earlier_pages
import server/http
import server/members
import server/private_rows
import server/saved_state
import ./access
import ./boards
import ./lineups
import ./people
import ./refereeing
import ./routes
import ./secrecy
import ./state { database }

// Nothing but these can look inside an envelope. The rules can't send anything to anyone.
claim never uses private_rows.read_as except [
  access.lineup,
  state.State.rules,
  state.State.invariants,
]

// Nothing but these is handed a lineup. secrecy.stet proves that each of them keeps it secret, so
// if you add one here, add it there.
claim never uses access.lineup except [
  boards.show,
  lineups.choices,
  refereeing.set_absent,
  refereeing.record,
  refereeing.undo,
  refereeing.declare,
]

// Nothing else can seal, even in a copy of the data, where that would reveal the other lineup.
claim never uses state.State.add_envelope except [lineups.seal]

// Nothing else gives a role. The first refuses a captain, and the second only adds a new account.
claim never uses members.set_role except [people.give_role, people.add_first_admin]

// Nothing else shuts a person out. The first refuses someone with a stake in their open match, and
// the second anyone who is named as a captain or a referee.
claim never uses members.disable except [people.set_disabled]
claim never uses members.withdraw_invitation except [people.withdraw]
claim never uses members.remove_account except [people.withdraw]

fn main() {
  system.private_file_modes()  // so that this machine's other users can't read what it saves
  host = settings.host("HOST") else "127.0.0.1"
  port = settings.port("PORT") else 8080
  routes.config().validate(host)  // so that a bad setting stops it before it upgrades the data
  var page = built_page.load()
  with saved_state.Store = database.open(state.store_options) {
    // After a deploy, a returning visitor then downloads only what has changed in the scripts.
    earlier_pages.remember(edit page, database.upload_folder().path)
    people.add_first_admin()

    // Up to four cores serve requests. They share what's provided above, and each has its own
    // copy of anything that's created inside this call (stet doc SERVICE.cores).
    cores.each(config.core_count(port), _ => {
      http.serve(
        host,
        port,
        routes.config(),
        routes.identify,
        backend.error_response,
        store: database.upkeep(),
        router => {
          routes.add(edit router)

          router.public_page("GET /*", page)
          router.health("/healthz", () => true)
        },
        order: compression.Gzipped(),
      )
    })
  }
}
