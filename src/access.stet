// Who may see and do what. Queries and mutations ask here, and don't test the user themselves.
import calls
import server/backend { User }
import server/private_rows
import ./facts
import ./guide { Move }
import ./park { Park }
import ./progress { Progress }
import ./roles { Role }
import ./state { State }

pub fn is_coach(user: User) -> Bool { user.role >= Role.coach.rank() }

pub fn check_gives_roles(rank: Int) {
  if rank < Role.head_coach.rank() {
    fail calls.forbidden("Only a head coach can give out roles.")
  }
}

// ## The guide
// Every member may read it, and only a coach may change it.

pub fn move(db: State, id: Str) -> Move {
  db.moves.get(id) else fail calls.not_found("That move is no longer in the guide.")
}

pub fn check_changes_guide(user: User) {
  if not is_coach(user) {
    fail calls.forbidden("Only coaches can change moves and their links.")
  }
}

pub fn move_to_change(db: State, user: User, id: Str) -> Move {
  check_changes_guide(user)
  move(db, id)
}

// ## Parks
// Every member may read and correct them.

pub fn park(db: State, id: Str) -> Park {
  db.parks.get(id) else fail calls.not_found("That park is no longer listed.")
}

pub fn park_to_remove(db: State, user: User, id: Str) -> Park {
  if not is_coach(user) { fail calls.forbidden("Only a coach can remove a park.") }
  park(db, id)
}

// ## Progress

// This is the only way to look inside a saved Progress, and no role gets past it.
pub fn own_progress(db: State, user: User) -> Progress {
  claim identical(result, facts.saved_progress(db, user))

  stored = db.progress.get(user.id) else return Progress {}
  stored.read(private_rows.read_as(user.id)) else Progress {}
}
