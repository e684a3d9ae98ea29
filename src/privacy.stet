// Proves that the exports which read ticks give nothing away about anyone else's. Nothing calls
// this.
import server/backend { User }
import ./moves { MovePage }
import ./outlook { ShownMove }
import ./plan { Plan }
import ./state { State, differ_only_in_secrets }
import ./today
import ./training

// Whatever other members' rows hold, a user of any role gets the same replies and refusals.
pub fn keeps_ticks_secret(db: State, other_db: State, user: User, move_id: Text?) -> ProofOnly<Bool>
    fails nothing {
  claim result

  here = outcome(() => replies(db, user, move_id))
  there = outcome(() => replies(other_db, user, move_id))
  proof_only(not differ_only_in_secrets(db, other_db, user) or identical(here, there))
}

// main.stet stops any other query from calling `own_progress`.
fn replies(
  db: State,
  user: User,
  move_id: Text?,
) -> (Plan?, Map<Text, Int>, Text?, Text?, List<ShownMove>, MovePage?) {
  (
    today.plan(user, db),
    today.ready_counts(user, db),
    today.chosen_park_id(user, db),
    today.park_name(user, db),
    moves.list(user, db),
    if move_id is some(id) { moves.one(user, db, id) } else { none },
  )
}

// main.stet stops any other mutation from calling `own_progress`.
pub type Request =
  | set_ticked(move_id: Text, is_ticked: Bool)
  | tick_all(move_ids: List<Text>)
  | set_favorite(move_id: Text, is_favorite: Bool)
  | choose_park(park_id: Text)

// The same goes for a mutation. Nor does it copy a secret to where a later query could find it.
pub fn changes_keep_ticks_secret(
  edit db: State,
  edit other_db: State,
  user: User,
  request: Request,
) -> ProofOnly<Bool> fails nothing {
  claim result

  here = outcome(() => send(edit db, user, request))
  there = outcome(() => send(edit other_db, user, request))
  proof_only(
    not differ_only_in_secrets(old db, old other_db, user)
      or (identical(here, there) and differ_only_in_secrets(db, other_db, user))
  )
}

fn send(edit db: State, user: User, request: Request) {
  match request {
    :set_ticked(move_id, is_ticked) => training.set_ticked(user, edit db, move_id, is_ticked)
    :tick_all(move_ids) => training.tick_all(user, edit db, move_ids)
    :set_favorite(move_id, is_favorite) =>
      training.set_favorite(user, edit db, move_id, is_favorite)
    :choose_park(park_id) => training.choose_park(user, edit db, park_id)
  }
}

type Outcome<T, E> = replied(T) | refused(E)

fn outcome<T, E>(ask: fn() -> T fails E) -> Outcome<T, E> {
  :replied(ask() catch failure { return :refused(failure) })
}
