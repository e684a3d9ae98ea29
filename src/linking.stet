// How coaches say which moves lead up to which. Each call names one link, so a screen that's out
// of date can't undo another coach's work on the others.
import calls
import server/backend { User }
import ./access
import ./chains { is_link, leads_up }
import ./facts { has_move, is_coach }
import ./links
import ./state { State, changes_only_move }

// Returns false if the link was there already.
export mutation link(user: User, edit db: State, easier_id: Text, harder_id: Text) -> Bool {
  spec was = (old db).moves.contents()
  spec makes_circle = easier_id == harder_id or leads_up(was, harder_id, easier_id)

  // A coach's link between two moves is refused only if it's new and would make a circle.
  claim succeeds
    == (is_coach(user)
      and has_move(old db, easier_id)
      and has_move(old db, harder_id)
      and (is_link(was, easier_id, harder_id) or not makes_circle))
  claim if succeeds { sets_link(old db, db, easier_id, harder_id, true) }
  claim if succeeds { result == not is_link(was, easier_id, harder_id) }
  claim if succeeds and (old db).is_sound() { db.is_sound() }

  var harder = access.move_to_change(db, user, harder_id)
  easier = access.move(db, easier_id)
  if harder.lead_ups.has(easier_id) { return false }
  if easier_id == harder_id { fail calls.invalid("A move can't lead up to itself.") }

  guide = db.guide()
  proof chains.copy_leads_up_alike(was, SpecMap.of(guide), harder_id, easier_id)
  if links.all_easier_than(guide, easier_id).has(harder_id) {
    fail calls.invalid(
      "{harder.details.name} already leads up to {easier.details.name}, so that would make a circle."
    )
  }

  harder.lead_ups.push(easier_id)
  db.moves.put(harder_id, harder)
  proof chains.safe_edit_is_sound((old db).moves.contents(), db.moves.contents(), harder_id)
  true
}

export mutation unlink(user: User, edit db: State, easier_id: Text, harder_id: Text) {
  claim succeeds == (is_coach(user) and has_move(old db, harder_id))
  claim if succeeds { sets_link(old db, db, easier_id, harder_id, false) }
  claim if succeeds and (old db).is_sound() { db.is_sound() }

  var harder = access.move_to_change(db, user, harder_id)
  harder.lead_ups.retain(id => id != easier_id)
  db.moves.put(harder_id, harder)
  proof chains.safe_edit_is_sound((old db).moves.contents(), db.moves.contents(), harder_id)
}

// That one link is now as asked, and nothing else has changed.
spec fn sets_link(
  before: State,
  after: State,
  easier: Text,
  harder: Text,
  is_linked: Bool,
) -> Bool {
  changes_only_move(before, after, harder)
    and before.moves.row(harder) is some(was)
    and after.moves.row(harder) is some(now)
    and now.details == was.details
    and every id: Text {
      now.lead_ups.has(id) == if id == easier { is_linked } else { was.lead_ups.has(id) }
    }
}
