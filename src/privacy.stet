// Proves that the queries which read ticks give nothing away about anyone else's. Nothing calls
// this.
import server/backend { User }
import server/private_rows { Private }
import ./moves { MovePage }
import ./outlook { ShownMove }
import ./progress { Progress }
import ./state { State }
import ./today { Plan }

// Whatever another member's row becomes, a user of any role gets the same replies and refusals.
pub fn keeps_ticks_secret(
  edit db: State,
  user: User,
  move_id: Text?,
  other_id: Text,
  other_row: Private<Progress>,
) -> ProofOnly<Bool> fails nothing {
  claim result

  if other_id == user.id { return proof_only(true) }
  before = outcome(() => replies(db, user, move_id))
  db.progress.put(other_id, other_row)
  after = outcome(() => replies(db, user, move_id))
  proof_only(identical(before, after))
}

// These are all the queries that call `access.own_progress`.
fn replies(
  db: State,
  user: User,
  move_id: Text?,
) -> (Plan?, Map<Text, Int>, Text?, Text?, List<ShownMove>, MovePage?) {
  (
    today.plan(user, db),
    today.ready_counts(user, db),
    today.chosen_park_id(user, db),
    today.park_name(user, db),
    moves.list(user, db),
    if move_id is some(id) { moves.one(user, db, id) } else { none },
  )
}

type Outcome<T, E> = replied(T) | refused(E)

fn outcome<T, E>(ask: fn() -> T fails E) -> Outcome<T, E> {
  :replied(ask() catch failure { return :refused(failure) })
}
