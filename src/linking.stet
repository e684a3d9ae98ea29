// How coaches say which moves lead up to which. Each call names one link, so a screen that's out
// of date can't undo another coach's work on the others.
import calls
import server/backend { User }
import ./access
import ./links
import ./state { State }

export mutation link(user: User, edit db: State, easier_id: Text, harder_id: Text) {
  var harder = access.move_to_change(db, user, harder_id)
  easier = access.move(db, easier_id)
  if harder.lead_ups.has(easier_id) { return }
  if easier_id == harder_id { fail calls.invalid("A move can't lead up to itself.") }
  if links.all_easier_than(db.guide(), easier_id).has(harder_id) {
    fail calls.invalid(
      "{harder.details.name} already leads up to {easier.details.name}, so that would make a circle."
    )
  }

  harder.lead_ups.push(easier_id)
  db.moves.put(harder_id, harder)
}

export mutation unlink(user: User, edit db: State, easier_id: Text, harder_id: Text) {
  var harder = access.move_to_change(db, user, harder_id)
  harder.lead_ups.retain(id => id != easier_id)
  db.moves.put(harder_id, harder)
}
