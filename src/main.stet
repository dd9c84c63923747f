// Starts the server, which embeds the built page. Its settings are HOST, PORT, HOSTS, DATA,
// STET_BEHIND_PROXY, ADMIN_EMAIL, ADMIN_PASSWORD and those in mail_settings.stet.

import cores
import settings
import system
import server/backend
import server/built_page
import server/compression
import server/config
import server/earlier_pages
import server/http
import server/private_rows
import server/saved_state
import ./access
import ./my_hours
import ./offer_proof  // so that its proof is part of a release
import ./people
import ./privacy
import ./routes
import ./secrecy  // so that its proofs are part of a release
import ./state { database }

// Only these can look inside saved private hours. The second is private to its module.
claim never uses private_rows.read_as except [access.own_hours, privacy.hours_in]
claim never uses private_rows.Private.read_for_index

// Every planner, and every answer to whether a descent would intrude, comes from `hours_in`. The
// first three here refuse anyone who lives in the tower, and the last checks each change.
claim never uses privacy.hours_in except [
  access.planner,
  access.first_new_intrusion,
  access.intrusions,
  state.State.rules,
]

// Only these can save private hours, and their claims say that they lose none.
claim never uses private_rows.Private.new except [my_hours.reserve, my_hours.release]

fn main() {
  system.private_file_modes()  // so that this machine's other users can't read what it saves
  host = settings.host("HOST") else "127.0.0.1"
  port = settings.port("PORT") else 8080
  routes.config().validate(host)  // so that a bad setting stops it before it upgrades the data
  var page = built_page.load()
  with saved_state.Store = database.open(state.store_options) {
    // After a deploy, a returning visitor then downloads only what has changed in the scripts.
    earlier_pages.remember(edit page, database.upload_folder().path)
    people.add_first_admin()

    // Up to four cores serve requests. They share what's provided above, and each has its own
    // copy of anything that's created inside this call (stet doc SERVICE.cores).
    cores.each(config.core_count(port), _ => {
      http.serve(
        host,
        port,
        routes.config(),
        routes.identify,
        backend.error_response,
        store: database.upkeep(),
        router => {
          routes.add(edit router)

          router.public_page("GET /*", page)
          router.health("/healthz", () => true)
        },
        order: compression.Gzipped(),
      )
    })
  }
}
