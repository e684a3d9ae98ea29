// The server's routes.
import server/backend
import server/http
import server/saved_state
import ./account
import ./account_mail
import ./coaching
import ./linking
import ./moves
import ./park_upkeep
import ./parks
import ./people
import ./reset
import ./starter_setups
import ./state { database }
import ./today
import ./training

// To keep one user from filling the server, add `calls_per_tenant` (`stet doc OVERLOAD`).
pub fn config() -> http.Config {
  http.Config {
    logged_params: ["id"],  // The log shows each mutation's id, so it mustn't be a secret.
  }
}

// A file's add_routes serves its queries and mutations.
pub fn add(edit router: backend.Router) {
  account.add_routes(edit router)
  coaching.add_routes(edit router)
  linking.add_routes(edit router)
  park_upkeep.add_routes(edit router)
  parks.add_routes(edit router)
  people.add_routes(edit router)
  reset.add_routes(edit router)
  starter_setups.add_routes(edit router)
  training.add_routes(edit router)
  add_tick_readers(edit router)
  backend.add_sign_out(edit router, database)
  router.background(() => account_mail.send_codes(database))
  router.background(() => account_mail.send_links(database))
}

// Any export in these files can get its caller's ticks, so none may do more than read and reply.
pub fn add_tick_readers(edit router: backend.Router) {
  claim never uses saved_state.Store except [saved_state.Store.state, saved_state.Store.number]
  claim never uses network
  claim never uses files

  moves.add_routes(edit router)
  today.add_routes(edit router)
}

// Says who sent each request.
pub fn identify(request: backend.Credentials) -> backend.Identity {
  backend.identify(request, database.members())
}
