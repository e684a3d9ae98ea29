// Proves that the queries which read ticks give nothing away about anyone else's. Nothing calls
// this.
import server/backend { User }
import ./moves { MovePage }
import ./outlook { ShownMove }
import ./state { State, differ_only_in_secrets }
import ./today { Plan }

// Whatever other members' rows hold, a user of any role gets the same replies and refusals.
pub fn keeps_ticks_secret(db: State, other_db: State, user: User, move_id: Text?) -> ProofOnly<Bool>
    fails nothing {
  claim result

  here = outcome(() => replies(db, user, move_id))
  there = outcome(() => replies(other_db, user, move_id))
  proof_only(not differ_only_in_secrets(db, other_db, user) or identical(here, there))
}

// main.stet stops any other query from calling `own_progress`.
fn replies(
  db: State,
  user: User,
  move_id: Text?,
) -> (Plan?, Map<Text, Int>, Text?, Text?, List<ShownMove>, MovePage?) {
  (
    today.plan(user, db),
    today.ready_counts(user, db),
    today.chosen_park_id(user, db),
    today.park_name(user, db),
    moves.list(user, db),
    if move_id is some(id) { moves.one(user, db, id) } else { none },
  )
}

type Outcome<T, E> = replied(T) | refused(E)

fn outcome<T, E>(ask: fn() -> T fails E) -> Outcome<T, E> {
  :replied(ask() catch failure { return :refused(failure) })
}
