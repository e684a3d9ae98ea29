// Who may see and do what. Queries and mutations ask here, and don't test the user themselves.
import calls
import server/backend { Staff, Tx, User }
import ./guide { Move }
import ./park { Park, max_daily_changes }
import ./roles { Role }
import ./state { State }

pub fn is_coach(user: User) -> Bool { user.role >= Role.coach.rank() }
pub fn is_head_coach(rank: Int) -> Bool { rank >= Role.head_coach.rank() }

// ## Accounts

pub fn check_gives_roles(rank: Int) {
  if not is_head_coach(rank) {
    fail calls.forbidden("Only a head coach can give out roles.")
  }
}

// This only decides what People offers. Stet's accounts refuse a change by the same rule.
pub fn may_change_account(staff: Staff, id: Str, rank: Int) -> Bool {
  rank < staff.role or (rank == staff.role and is_head_coach(staff.role) and id != staff.id)
}

// ## The guide
// Every member may read it, and only a coach may change it.

fn move_is_gone() -> calls.CallError { calls.not_found("That move is no longer in the guide.") }

pub fn move(db: State, id: Str) -> Move { db.moves.get(id) else fail move_is_gone() }

pub fn check_moves(db: State, ids: [Text]) {
  claim succeeds == (every id in ids { db.moves.row(id) is not none })
  claim if fails refusal { identical(refusal, move_is_gone()) }

  for id in ids { _ = move(db, id) }
}

pub fn check_changes_guide(user: User) {
  if not is_coach(user) {
    fail calls.forbidden("Only coaches can change moves and their links.")
  }
}

pub fn move_to_change(db: State, user: User, id: Str) -> Move {
  check_changes_guide(user)
  move(db, id)
}

// ## Parks
// Every member may read and correct them.

pub fn park(db: State, id: Str) -> Park {
  db.parks.get(id) else fail calls.not_found("That park is no longer listed.")
}

pub fn check_daily_limit(db: State, tx: Tx) {
  if tx.role < Role.coach.rank() and db.reports_today(tx) >= max_daily_changes {
    fail calls.forbidden(
      "You've made {max_daily_changes} changes to parks today. Try again tomorrow, or ask a coach."
    )
  }
}

pub fn park_to_remove(db: State, user: User, id: Str) -> Park {
  if not is_coach(user) { fail calls.forbidden("Only a coach can remove a park.") }
  park(db, id)
}

// ## Progress
// Each member may read and change only her own. own_row.stet has the two functions that do.
