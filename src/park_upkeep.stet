// How members keep the parks correct.
import calls { Edit, Seen }
import unicode
import server/backend { Tx, User }
import ../share/equipment { Equipment, in_order }
import ./access
import ./park { Park, ParkChange, ParkDetails, Report }
import ./state { State }

// Returns the new park's id.
export mutation add(
  edit db: State,
  edit tx: Tx,
  details: ParkDetails,
  equipment: List<Equipment>,
) -> Text {
  id = tx.new_id()
  db.parks.insert(id, Park {
    details: checked_details(db, id, details),
    equipment: in_order(equipment),
  })

  record(edit db, edit tx, id, :added)
  id
}

export mutation edit_details(
  edit db: State,
  edit tx: Tx,
  id: Text,
  details: Edit<ParkDetails>,
) -> ParkDetails {
  saved = access.park(db, id)
  edited = checked_details(db, id, details.over(saved.details))
  if edited != saved.details {
    db.parks.put(id, Park { ..saved, details: edited })
    record(edit db, edit tx, id, :edited)
  }

  edited
}

// This names one item, so that two people who correct the same park don't undo each other.
export mutation set_equipment(
  edit db: State,
  edit tx: Tx,
  id: Text,
  item: Equipment,
  is_there: Bool,
) {
  saved = access.park(db, id)
  if saved.equipment.has(item) == is_there { return }

  corrected =
    Equipment.all.filter(other => if other == item { is_there } else { saved.equipment.has(other) })
  db.parks.put(id, Park { ..saved, equipment: corrected })
  record(edit db, edit tx, id, if is_there { :found(item) } else { :lost(item) })
}

// A member vouches only for the list that she saw.
export mutation confirm(edit db: State, edit tx: Tx, id: Text, seen: Seen<List<Equipment>>) {
  seen.check_unchanged(access.park(db, id).equipment)
  record(edit db, edit tx, id, :confirmed)
}

export mutation remove(user: User, edit db: State, id: Text, seen: Seen<ParkDetails>) {
  seen.check_unchanged(access.park_to_remove(db, user, id).details)
  db.parks.remove(id)
  _ = db.reports.remove_range(:under(id))
}

fn record(edit db: State, edit tx: Tx, park_id: Str, change: ParkChange) {
  db.reports.insert((park_id, tx.new_id()), Report { author_id: tx.user_id, at: tx.now, change })
}

// Returns what's to be saved for the park `id`, unless another park has that name.
fn checked_details(db: State, id: Str, typed: ParkDetails) -> ParkDetails {
  name = unicode.trim(typed.name)
  if db.parks.find(it => it.name, unicode.name_key(name)) is some((other_id, _))
      and other_id != id {
    fail calls.invalid("There's already a park with that name.", field: "name")
  }

  ParkDetails { ..typed, name }
}
