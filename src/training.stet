// How a member keeps her ticks, her favorites and her choice of park.
//
// The server's log shows any parameter that's called `id`, so none of these has that name.
import server/backend { User }
import ./access
import ./facts { has_move }
import ./progress { Progress }
import ./state { State, saved_progress, saves_only }

// She knows best what she can do, so she may tick a move whose lead-ups she hasn't.
export mutation set_ticked(user: User, edit db: State, move_id: Text, is_ticked: Bool) {
  spec was = saved_progress(old db, user)
  claim succeeds == has_move(old db, move_id)
  claim if succeeds {
    ticks = saved_progress(db, user).ticks
    sets_only(was.ticks, ticks, [move_id], is_ticked)
      and saves_only(old db, db, user, Progress { ..was, ticks })
  }

  _ = access.move(db, move_id)
  var own = db.own_progress(user)
  set_membership(edit own.ticks, move_id, is_ticked)
  db.save_progress(user, own)
}

export mutation tick_all(user: User, edit db: State, move_ids: List<Text>) {
  spec was = saved_progress(old db, user)
  claim succeeds == (every move_id in move_ids { has_move(old db, move_id) })
  claim if succeeds {
    ticks = saved_progress(db, user).ticks
    sets_only(was.ticks, ticks, move_ids, true)
      and saves_only(old db, db, user, Progress { ..was, ticks })
  }

  access.check_moves(db, move_ids)
  var own = db.own_progress(user)
  own.ticks.extend(move_ids)
  db.save_progress(user, own)
}

export mutation set_favorite(user: User, edit db: State, move_id: Text, is_favorite: Bool) {
  spec was = saved_progress(old db, user)
  claim succeeds == has_move(old db, move_id)
  claim if succeeds {
    favorites = saved_progress(db, user).favorites
    sets_only(was.favorites, favorites, [move_id], is_favorite)
      and saves_only(old db, db, user, Progress { ..was, favorites })
  }

  _ = access.move(db, move_id)
  var own = db.own_progress(user)
  set_membership(edit own.favorites, move_id, is_favorite)
  db.save_progress(user, own)
}

export mutation choose_park(user: User, edit db: State, park_id: Text) {
  spec was = saved_progress(old db, user)
  claim succeeds == ((old db).parks.row(park_id) is not none)
  claim if succeeds { saves_only(old db, db, user, Progress { ..was, park_id }) }

  _ = access.park(db, park_id)
  var own = db.own_progress(user)
  own.park_id = park_id
  db.save_progress(user, own)
}

fn set_membership(edit ids: Set<Text>, id: Str, is_in: Bool) {
  if is_in { _ = ids.add(id) } else { _ = ids.swap_remove(id) }
}

// Each of these ids is now in the set or out of it, as asked, and any other is as it was.
spec fn sets_only(before: Set<Text>, after: Set<Text>, ids: [Text], is_in: Bool) -> Bool {
  every id: Text {
    after.has(id) == if ids.has(id) { is_in } else { before.has(id) }
  }
}
