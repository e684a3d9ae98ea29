// What coaches do to the guide.
import calls { Edit, Seen }
import unicode
import server/backend { Tx, User }
import ../share/equipment { Equipment }
import ../share/same_name
import ./access
import ./chains { is_link }
import ./facts { has_move, has_usable_setups, is_coach, may_save_setups, suits }
import ./guide { Guide, Move, MoveDetails, OtherSetup }
import ./links
import ./name_order
import ./names
import ./progress { Progress }
import ./setups
import ./starter_guide { StarterMove, starter_moves }
import ./state { State, changes_only_move }

// Returns the new move's id.
export mutation add_move(
  user: User,
  edit db: State,
  edit tx: Tx,
  details: MoveDetails,
  lead_ups: List<Text> = [],
) -> Text {
  claim succeeds
    == (is_coach(user)
      and is_name_free(old db, details.name, none)
      and may_save_setups(details)
      and every id in lead_ups { has_move(old db, id) })
  claim if succeeds {
    not has_move(old db, result)
      and changes_only_move(old db, db, result)
      and db.moves.row(result) is some(added)
      and is_as_typed(added.details, details)
      and every id: Text { added.lead_ups.has(id) == lead_ups.has(id) }
  }

  // From the moment that it's saved, it's suggested to nobody who hasn't ticked them all.
  claim if succeeds {
    every own: Progress {
      if suits(db, own, result) and not own.ticks.has(result) {
        every id in lead_ups { own.ticks.has(id) }
      }
    }
  }

  claim if succeeds {
    db.moves.row(result) is some(added) and has_usable_setups(added.details)
  }

  claim if succeeds and (old db).is_sound() { db.is_sound() }

  access.check_changes_guide(user)
  if not lead_ups.all(easier => db.moves.has(easier)) {
    fail calls.invalid(
      "A lead-up is no longer in the guide. Take it off, or choose another.",
      field: "lead_ups",
    )
  }

  id = tx.new_id()
  db.moves.insert(id, Move {
    details: checked_details(db, id, details),
    lead_ups: Set.of(lead_ups).keys(),
  })

  proof chains.new_move_is_sound((old db).moves.contents(), db.moves.contents(), id)
  id
}

export mutation edit_move(
  user: User,
  edit db: State,
  id: Text,
  details: Edit<MoveDetails>,
) -> MoveDetails {
  spec found = (old db).moves.row(id)
  claim succeeds
    == (is_coach(user)
      and found is some(was)
      and details.over(was.details) returns typed
      and is_name_free(old db, typed.name, id)
      and may_save_setups(typed))
  claim if succeeds {
    found is some(was)
      and is_as_typed(result, details.over(was.details))
      and db.moves.row(id) == Move { ..was, details: result }
      and changes_only_move(old db, db, id)
  }

  claim if succeeds { has_usable_setups(result) }
  claim if succeeds and (old db).is_sound() { db.is_sound() }

  var move = access.move_to_change(db, user, id)
  move.details = checked_details(db, id, details.over(move.details))
  db.moves.put(id, move)
  proof chains.safe_edit_is_sound((old db).moves.contents(), db.moves.contents(), id)
  move.details
}

export mutation remove_move(user: User, edit db: State, id: Text, seen: Seen<MoveDetails>) {
  spec is_lead_up = any next: Text { is_link((old db).moves.contents(), id, next) }
  claim succeeds
    == (is_coach(user) and (old db).moves.row(id)?.details == seen.value and not is_lead_up)
  claim if succeeds { not has_move(db, id) and changes_only_move(old db, db, id) }
  claim if succeeds and (old db).is_sound() { db.is_sound() }

  move = access.move_to_change(db, user, id)
  seen.check_unchanged(move.details)

  // Dropping its links along with it would suggest harder moves to people who aren't ready.
  guide = db.guide()
  harder = links.next_after(guide, id)
  if not harder.is_empty() {
    fail calls.invalid("This move leads up to {listed_names(guide, harder)}. Unlink it first.")
  }

  db.moves.remove(id)
  proof chains.safe_edit_is_sound((old db).moves.contents(), db.moves.contents(), id)
}

// They're in the order that the screens have them.
fn listed_names(guide: Guide, ids: [Text]) -> Text {
  levels = links.levels(guide)
  in_order = ids.sorted_by(id => name_order.move_key(levels[id], guide[id].details.name))
  in_order.map(id => guide[id].details.name).join(", ")
}

export mutation load_starter_guide(user: User, edit db: State, edit tx: Tx) {
  claim succeeds == (is_coach(user) and (old db).moves.size() == 0)
  claim if fails { identical(db, old db) }
  claim if succeeds and (old db).is_sound() { db.is_sound() }

  access.check_changes_guide(user)
  if db.moves.size() > 0 { fail calls.invalid("The guide already has moves in it.") }

  // Each move comes after its lead-ups, so those are already saved.
  var ids_by_name = Map<Text, Text>()
  for starter in starter_moves {
    invariant every _, saved_id in ids_by_name { db.moves.row(saved_id) is not none }
    invariant if (old db).is_sound() { db.is_sound() }  // It's sound after each move.

    StarterMove { name, family, needs, after, goal, instructions, other_setups } = starter
    details = MoveDetails { name, family, goal, instructions, needs, other_setups }
    lead_ups = after.map(easier => ids_by_name[easier])
    id = tx.new_id()
    spec before = db.moves.contents()
    db.moves.insert(id, Move { details, lead_ups })
    proof chains.new_move_is_sound(before, db.moves.contents(), id)
    ids_by_name[name] = id
  }
}

export query details(user: User, db: State, id: Text) -> MoveDetails {
  access.move_to_change(db, user, id).details
}

// The form for a new move asks this first, so that a member isn't left to fill it in for nothing.
export query check_may_add(user: User) { access.check_changes_guide(user) }

// Returns what's to be saved for the move `id`.
fn checked_details(db: State, id: Str, typed: MoveDetails) -> MoveDetails {
  claim succeeds == (is_name_free(db, typed.name, Text(id)) and may_save_setups(typed))
  claim if succeeds { is_as_typed(result, typed) and has_usable_setups(result) }

  name = names.checked(
    typed.name,
    db.moves.get(id)?.details.name,
    "The guide already has a move with that name.",
    key => is_taken(db, id, key),
  )

  setups.check(typed)
  saved = MoveDetails {
    ..typed,
    name,
    needs: equipment.in_order(typed.needs),
    other_setups: typed.other_setups.map(setup => OtherSetup {
      ..setup,
      needs: equipment.in_order(setup.needs),
    }),
  }

  proof stays_usable(saved, typed)
  saved
}

fn is_taken(db: State, id: Str, name_key: Text) -> Bool {
  claim result == any other_id: Text {
    db.moves.row(other_id) is some(other)
      and other_id != id
      and same_name.key(other.details.name) == name_key
  }

  db.moves.all_with_key(it => it.name, name_key).keys().any(other_id => other_id != id)
}

// The move `id` has just this name already, or else it isn't blank and no other's counts as the
// same.
spec fn is_name_free(db: State, typed: Str, id: Text?) -> Bool {
  name = unicode.trim(typed)
  if id is some(own_id) and db.moves.row(own_id)?.details.name == name { return true }
  not facts.looks_blank(name) and every other_id: Text {
    if db.moves.row(other_id) is some(other) and other_id != id {
      same_name.key(other.details.name) != same_name.key(name)
    }
  }
}

spec fn is_as_typed(saved: MoveDetails, typed: MoveDetails) -> Bool {
  others = saved.other_setups
  saved == MoveDetails { ..typed, name: saved.name, needs: saved.needs, other_setups: others }
    and saved.name == unicode.trim(typed.name)
    and has_same_items(saved.needs, typed.needs)
    and others.size == typed.other_setups.size
    and every row in 0..others.size {
      others[row] == OtherSetup { ..typed.other_setups[row], needs: others[row].needs }
        and has_same_items(others[row].needs, typed.other_setups[row].needs)
    }
}

spec fn has_same_items(saved: [Equipment], typed: [Equipment]) -> Bool {
  every item: Equipment { saved.has(item) == typed.has(item) }
}

proof fn stays_usable(saved: MoveDetails, typed: MoveDetails) {
  require is_as_typed(saved, typed), has_usable_setups(typed)
  claim has_usable_setups(saved)

  prove every at in 0..=saved.other_setups.size {
    has_same_items(facts.needs_at(saved, at), facts.needs_at(typed, at))
  }
}
