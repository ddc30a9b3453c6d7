// Starts the server, which embeds the built page. Its settings are HOST, PORT, HOSTS, DATA,
// STET_BEHIND_PROXY and those in mail_settings.stet.

import cores
import settings
import system
import server/backend
import server/built_page
import server/config
import server/earlier_pages
import server/http
import server/private_rows
import server/saved_state
import ./access
import ./figures
import ./houses
import ./promises  // so that a release has to prove it
import ./routes
import ./secrecy  // so that a release has to prove it
import ./state { database }

// No other code can look inside a sealed answer or a saved address.
claim never uses private_rows.read_as except [access.address, access.own_figures]

// own_figures reads anyone's, so only these may call it. Each query or mutation here is in
// secrecy.stet.
claim never uses access.own_figures except [
  figures.confirm,
  figures.seal,
  houses.one,
  state.State.rules,
]

// Only these make a confirmation, and each claims that its sender was shown all that it names.
claim never uses state.Confirmation.of except [figures.confirm, figures.seal]

// Only a house's own view has addresses.
claim never uses access.address except [houses.one]

fn main() {
  system.private_file_modes()  // so that this machine's other users can't read what it saves
  host = settings.host("HOST") else "127.0.0.1"
  port = settings.port("PORT") else 8080
  routes.config().validate(host)  // so that a bad setting stops it before it upgrades the data
  var page = built_page.load()
  with saved_state.Store = database.open(state.store_options) {
    // After a deploy, a returning visitor then downloads only what has changed in the scripts.
    earlier_pages.remember(edit page, database.upload_folder().path)

    // Up to four cores serve requests. They share what's provided above, and each has its own
    // copy of anything that's created inside this call (stet doc SERVICE.cores).
    cores.each(config.core_count(port), _ => {
      // Replies aren't compressed. They have the host's words beside a housemate's figures, so a
      // host on the same network could otherwise guess at those from each reply's size.
      // Documents are, so `routes.add_page` keeps figures out of them.
      http.serve(
        host,
        port,
        routes.config(),
        routes.identify,
        backend.error_response,
        store: database.upkeep(),
        router => {
          routes.add(edit router)

          routes.add_page(edit router, page)
          router.health("/healthz", () => true)
        },
      )
    })
  }
}
