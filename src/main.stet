// Starts the server, which embeds the built page. Its settings are HOST, PORT, HOSTS, DATA,
// STET_BEHIND_PROXY, ADMIN_EMAIL, ADMIN_PASSWORD and those in mail_settings.stet.

import cores
import settings
import system
import server/backend
import server/built_page
import server/compression
import server/config
import server/earlier_pages
import server/http
import server/members
import server/private_rows
import server/saved_state
import ./access
import ./board
import ./confirming
import ./people
import ./routes
import ./secrecy
import ./setting_aside
import ./state
import ./state { database }
import ./suggestions
import ./trips

// Only these can look inside a saved limit or address.
claim never uses private_rows.read_as except [
  access.own,
  access.limit_of,
  access.contact_for,
  state.State.rules,
]

// Someone else's limit only goes into these two answers.
claim never uses access.limit_of except [access.can_afford, suggestions.search]

// A suggestion depends on everyone's limits, so nothing that a household can call looks for one.
claim never uses suggestions.search except [
  board.all,
  board.one,
  confirming.confirm,
  state.State.rules,
]

// Someone else's address is only read by these queries, which are for operators. So no mutation can
// copy it to where a neighbor would see it.
claim never uses access.contact_for except [board.all, board.one, trips.sheet]

// These tell only an operator whether a household can afford its share.
claim never uses access.can_afford except [
  board.all,
  board.one,
  confirming.confirm,
  setting_aside.set_aside,
]

// So its claim covers every change of role.
claim never uses members.set_role except [people.give_role]

fn main() {
  system.private_file_modes()  // so that this machine's other users can't read what it saves
  host = settings.host("HOST") else "127.0.0.1"
  port = settings.port("PORT") else 8080
  routes.config().validate(host)  // so that a bad setting stops it before it upgrades the data
  var page = built_page.load()
  with saved_state.Store = database.open(state.store_options) {
    // After a deploy, a returning visitor then downloads only what has changed in the scripts.
    earlier_pages.remember(edit page, database.upload_folder().path)
    people.add_first_admin()

    // Up to four cores serve requests. They share what's provided above, and each has its own
    // copy of anything that's created inside this call (stet doc SERVICE.cores).
    cores.each(config.core_count(port), _ => {
      http.serve(
        host,
        port,
        routes.config(),
        routes.identify,
        backend.error_response,
        store: database.upkeep(),
        router => {
          routes.add(edit router)

          router.public_page("GET /*", page)
          router.health("/healthz", () => true)
        },
        order: compression.Gzipped(),
      )
    })
  }
}
