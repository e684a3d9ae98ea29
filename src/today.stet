// What a member asks about her own day: her plan, her park, and what each park has for her.
import server/backend { User }
import ./facts { her_park, is_ready }
import ./plan { Plan, plan_for }
import ./state { State, saved_progress }
import ./visit { Visit }

export query plan(user: User, db: State) -> Plan? {
  // It's made from the caller's own saved row, so all that `plan_for` claims is true of hers.
  claim succeeds and identical(result, plan_for(db, saved_progress(db, user)))

  plan_for(db, db.own_progress(user))
}

// How many new moves she's ready to try at each park, by its id.
export query ready_counts(user: User, db: State) -> Map<Text, Int> {
  spec own = saved_progress(db, user)
  claim succeeds and every park_id: Text {
    if db.parks.row(park_id) is some(place) {
      result.get(park_id) == db.guide().keys().count(id => is_ready(db, own, place, id))
    } else {
      not result.has(park_id)
    }
  }

  count_at_each_park(db, db.own_progress(user).ticks)
}

// This has no way to anyone's ticks but these, which privacy.stet's proof needs.
fn count_at_each_park(db: State, ticks: Set<Text>) -> Map<Text, Int> {
  var visit = Visit { guide: db.guide(), ticks, equipment: [] }, counts = Map<Text, Int>()
  for park_id, place in db.parks.all().to_map() {
    visit.equipment = place.equipment
    counts[park_id] = visit.ready_to_try().size
  }

  counts
}

// The park may have been removed since she chose it, and then no listed one has this id.
export query chosen_park_id(user: User, db: State) -> Text? {
  claim succeeds and result == saved_progress(db, user).park_id

  db.own_progress(user).park_id
}

export query park_name(user: User, db: State) -> Text? {
  claim succeeds and result == her_park(db, saved_progress(db, user))?.details.name

  db.parks.get(try db.own_progress(user).park_id)?.details.name
}
