// How members keep the parks correct.
import calls { Edit, Seen }
import time
import unicode
import server/backend { Tx, User }
import ../share/equipment { Equipment, in_order }
import ../share/same_name
import ./access
import ./facts { is_coach }
import ./names
import ./park { Park, ParkChange, ParkDetails, Report, max_parks }
import ./roles { Role }
import ./state { State, author_and_day, changes_only_park }

// Returns the new park's id.
export mutation add(
  edit db: State,
  edit tx: Tx,
  details: ParkDetails,
  equipment: List<Equipment>,
) -> Text {
  claim succeeds
    == ((old db).parks.size() < max_parks
      and is_name_free(old db, details.name, none)
      and may_report(old db, tx))
  claim if succeeds {
    (old db).parks.row(result) is none
      and db.parks.row(result) is some(added)
      and is_as_typed(added.details, details)
      and every item: Equipment { added.equipment.has(item) == equipment.has(item) }
  }

  claim if succeeds { reports_only(old db, db, tx, result, :added) }

  if db.parks.size() >= max_parks {
    fail calls.invalid("There's only room for {max_parks} parks. Ask a coach to remove one.")
  }

  id = tx.new_id()
  db.parks.insert(id, Park {
    details: checked_details(db, id, details),
    equipment: in_order(equipment),
  })

  record(edit db, edit tx, id, :added)
  id
}

export mutation edit_details(
  edit db: State,
  edit tx: Tx,
  id: Text,
  details: Edit<ParkDetails>,
) -> ParkDetails {
  spec found = (old db).parks.row(id)
  claim succeeds
    == (found is some(was)
      and details.over(was.details) returns typed
      and is_name_free(old db, typed.name, id)
      and (is_as_typed(was.details, typed) or may_report(old db, tx)))
  claim if succeeds {
    found is some(was)
      and is_as_typed(result, details.over(was.details))
      and db.parks.row(id) == Park { ..was, details: result }
      and if result == was.details {
        identical(db, old db)
      } else {
        reports_only(old db, db, tx, id, :reworded(was.details, result))
      }
  }

  saved = access.park(db, id)
  edited = checked_details(db, id, details.over(saved.details))
  if edited != saved.details {
    db.parks.put(id, Park { ..saved, details: edited })
    record(edit db, edit tx, id, :reworded(saved.details, edited))
  }

  edited
}

// This names one item, so that two people who correct the same park don't undo each other.
export mutation set_equipment(
  edit db: State,
  edit tx: Tx,
  id: Text,
  item: Equipment,
  is_there: Bool,
) {
  spec found = (old db).parks.row(id)
  spec change = if is_there { ParkChange.found(item) } else { ParkChange.lost(item) }
  claim succeeds
    == (found is some(was) and (was.equipment.has(item) == is_there or may_report(old db, tx)))
  claim if succeeds and found is some(was) {
    db.parks.row(id) is some(now) and now.details == was.details and every other: Equipment {
      now.equipment.has(other) == if other == item { is_there } else { was.equipment.has(other) }
    }
  }

  claim if succeeds and found is some(was) {
    if was.equipment.has(item) == is_there {
      identical(db, old db)
    } else {
      reports_only(old db, db, tx, id, change)
    }
  }

  saved = access.park(db, id)
  if saved.equipment.has(item) == is_there { return }

  corrected =
    Equipment.all.filter(other => if other == item { is_there } else { saved.equipment.has(other) })
  db.parks.put(id, Park { ..saved, equipment: corrected })
  record(edit db, edit tx, id, if is_there { :found(item) } else { :lost(item) })
}

// A member vouches only for the list that she saw.
export mutation confirm(edit db: State, edit tx: Tx, id: Text, seen: Seen<List<Equipment>>) {
  claim succeeds == ((old db).parks.row(id)?.equipment == seen.value and may_report(old db, tx))
  claim if succeeds {
    identical(db.parks, old db.parks) and reports_only(old db, db, tx, id, :confirmed)
  }

  seen.check_unchanged(access.park(db, id).equipment)
  record(edit db, edit tx, id, :confirmed)
}

export mutation remove(user: User, edit db: State, id: Text, seen: Seen<ParkDetails>) {
  claim succeeds == (is_coach(user) and (old db).parks.row(id)?.details == seen.value)
  claim if succeeds {
    db.parks.row(id) is none and changes_only_park(old db, db, id) and every key: (Text, Text) {
      db.reports.row(key) == if key.0 == id { none } else { (old db).reports.row(key) }
    }
  }

  seen.check_unchanged(access.park_to_remove(db, user, id).details)
  db.parks.remove(id)
  _ = db.reports.remove_range(:under(id))
}

fn record(edit db: State, edit tx: Tx, park_id: Str, change: ParkChange) {
  access.check_daily_limit(db, tx)
  db.report_counts.put(author_and_day(tx), db.reports_today(tx) + 1)
  db.reports.insert((park_id, tx.new_id()), Report { author_id: tx.user_id, at: tx.now, change })
}

// Returns what's to be saved for the park `id`.
fn checked_details(db: State, id: Str, typed: ParkDetails) -> ParkDetails {
  name = names.checked(
    typed.name,
    db.parks.get(id)?.details.name,
    "There's already a park with that name.",
    key => is_taken(db, id, key),
  )

  ParkDetails { ..typed, name }
}

fn is_taken(db: State, id: Str, name_key: Text) -> Bool {
  claim result == any other_id: Text {
    db.parks.row(other_id) is some(other)
      and other_id != id
      and same_name.key(other.details.name) == name_key
  }

  db.parks.all_with_key(it => it.name, name_key).keys().any(other_id => other_id != id)
}

// The park `id` has just this name already, or else it isn't blank and no other's counts as the
// same.
spec fn is_name_free(db: State, typed: Str, id: Text?) -> Bool {
  name = unicode.trim(typed)
  if id is some(own_id) and db.parks.row(own_id)?.details.name == name { return true }
  not facts.looks_blank(name) and every other_id: Text {
    if db.parks.row(other_id) is some(other) and other_id != id {
      same_name.key(other.details.name) != same_name.key(name)
    }
  }
}

spec fn is_as_typed(saved: ParkDetails, typed: ParkDetails) -> Bool {
  saved.name == unicode.trim(typed.name) and saved.directions == typed.directions
}

// The caller is a coach, or has made fewer than 100 reports on this day in UTC.
spec fn may_report(db: State, tx: Tx) -> Bool {
  made = db.report_counts.row((tx.user_id, time.date(tx.now))) else 0
  tx.role >= Role.coach.rank() or made < 100
}

// Nothing has changed but that park, which has one more report. It names this change.
spec fn reports_only(before: State, after: State, tx: Tx, id: Text, change: ParkChange) -> Bool {
  changes_only_park(before, after, id) and any key: (Text, Text) {
    key.0 == id
      and before.reports.row(key) is none
      and after.reports.row(key) == Report { author_id: tx.user_id, at: tx.now, change }
      and after.reports.differs_only_at(before.reports, key)
  }
}
