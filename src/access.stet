// Who may see and do what. Queries and mutations ask here, and don't test the user themselves.
import calls
import server/backend { User }
import ./guide { Move }
import ./roles { Role }
import ./state { State }

pub fn is_coach(user: User) -> Bool { user.role >= Role.coach.rank() }

pub fn check_gives_roles(rank: Int) {
  if rank < Role.head_coach.rank() {
    fail calls.forbidden("Only a head coach can give out roles.")
  }
}

// ## The guide
// Every member may read it, and only a coach may change it.

pub fn move(db: State, id: Str) -> Move {
  db.moves.get(id) else fail calls.not_found("That move is no longer in the guide.")
}

pub fn check_changes_guide(user: User) {
  if not is_coach(user) {
    fail calls.forbidden("Only coaches can change moves and their links.")
  }
}

pub fn move_to_change(db: State, user: User, id: Str) -> Move {
  check_changes_guide(user)
  move(db, id)
}
