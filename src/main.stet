// Starts the server, which embeds the built page. Its settings are HOST, PORT, HOSTS, DATA,
// STET_BEHIND_PROXY, ADMIN_EMAIL, ADMIN_PASSWORD and those in mail_settings.stet.

import cores
import settings
import system
import server/backend
import server/built_page
import server/compression
import server/config
import server/earlier_pages
import server/http
import server/private_rows
import server/saved_state
import ./moves
import ./people
import ./privacy  // so that its proof is checked
import ./routes
import ./state { database }
import ./today
import ./training

// No other code can look at a member's ticks.
claim never uses private_rows.read_as except [state.State.own_progress]

// Only the exports that privacy.stet covers may ask for them, so add any new one there first.
claim never uses state.State.own_progress except [
  today.plan, today.ready_counts, today.chosen_park_id, today.park_name, moves.list, moves.one,
  training.set_ticked, training.tick_all, training.set_favorite, training.choose_park,
]

// Only exports that can't save anything may call those queries, or one could put her ticks where
// the crew can read them.
claim never uses today.plan except [routes.add_tick_readers]
claim never uses today.ready_counts except [routes.add_tick_readers]
claim never uses today.chosen_park_id except [routes.add_tick_readers]
claim never uses today.park_name except [routes.add_tick_readers]
claim never uses moves.list except [routes.add_tick_readers]
claim never uses moves.one except [routes.add_tick_readers]

fn main() {
  system.private_file_modes()  // so that this machine's other users can't read what it saves
  host = settings.host("HOST") else "127.0.0.1"
  port = settings.port("PORT") else 8080
  routes.config().validate(host)  // so that a bad setting stops it before it upgrades the data
  var page = built_page.load()
  with saved_state.Store = database.open(state.store_options) {
    // After a deploy, a returning visitor then downloads only what has changed in the scripts.
    earlier_pages.remember(edit page, database.upload_folder().path)
    people.add_first_head_coach()

    // Up to four cores serve requests. They share what's provided above, and each has its own
    // copy of anything that's created inside this call (stet doc SERVICE.cores).
    cores.each(config.core_count(port), _ => {
      http.serve(
        host,
        port,
        routes.config(),
        routes.identify,
        backend.error_response,
        store: database.upkeep(),
        router => {
          routes.add(edit router)

          router.public_page("GET /*", page)
          router.health("/healthz", () => true)
        },
        order: compression.Gzipped(),
      )
    })
  }
}
