// Gives the starter guide's other setups to the moves of a saved guide that lack them.
import server/backend { User }
import ../share/same_name
import ./access
import ./chains
import ./facts { is_coach }
import ./guide { Move, MoveDetails, OtherSetup }
import ./starter_guide { StarterMove, starter_moves }
import ./state { State, changes_only_guide }

export query is_offered(user: User, db: State) -> Bool {
  claim succeeds and result == (is_coach(user) and any id: Text { would_gain(db, id) })

  access.is_coach(user) and not gaining(db).is_empty()
}

// Returns how many moves it changed.
export mutation add(user: User, edit db: State) -> Int {
  claim succeeds == is_coach(user)
  claim if succeeds {
    changes_only_guide(old db, db) and every id: Text {
      identical(db.moves.row(id), with_gain((old db).moves.row(id)))
    }
  }

  claim if succeeds {
    result == (old db).guide().keys().count(id => would_gain(old db, id))
  }

  claim if succeeds and (old db).is_sound() { db.is_sound() }

  access.check_changes_guide(user)
  ids = gaining(db)
  for done, id in ids {
    invariant changes_only_guide(old db, db) and if (old db).is_sound() { db.is_sound() }
    invariant every other: Text {
      was = (old db).moves.row(other)
      identical(db.moves.row(other), if ids[..done].has(other) { with_gain(was) } else { was })
    }

    spec before = db.moves.contents()
    var move = access.move(db, id)
    move.details.other_setups = gain_for(move.details) else panic("it was found to gain")
    db.moves.put(id, move)
    proof chains.safe_edit_is_sound(before, db.moves.contents(), id)
  }

  ids.size
}

fn gaining(db: State) -> List<Text> {
  claim result == db.guide().keys().filter(id => would_gain(db, id))

  guide = db.guide()
  guide.keys().filter(id => gain_for(guide[id].details) is not none)
}

const starters_by_name: Map<Text, StarterMove> =
  Map.of(starter_moves, starter => (same_name.key(starter.name), starter))

// It's none if the move is to be left alone.
fn gain_for(details: MoveDetails) -> List<OtherSetup>? {
  // A coach's own setups are never replaced, and a move that's counted does change.
  claim if result is some(gained) { details.other_setups.is_empty() and not gained.is_empty() }

  if not details.other_setups.is_empty() { return none }
  starter = try starters_by_name.get(same_name.key(details.name))
  if details.needs != starter.needs or starter.other_setups.is_empty() { return none }
  starter.other_setups
}

spec fn would_gain(db: State, id: Text) -> Bool {
  db.moves.row(id) is some(move) and gain_for(move.details) is not none
}

spec fn with_gain(saved: Move?) -> Move? {
  move = try saved
  other_setups = gain_for(move.details) else return move
  Move { ..move, details: MoveDetails { ..move.details, other_setups } }
}
