// How a member keeps her ticks, her favorites and her choice of park.
//
// The server's log shows any parameter that's called `id`, so none of these has that name.
import server/backend { User }
import server/private_rows { Private }
import ./access
import ./progress { Progress }
import ./state { State }

// She knows best what she can do, so she may tick a move whose lead-ups she hasn't.
export mutation set_ticked(user: User, edit db: State, move_id: Text, is_ticked: Bool) {
  _ = access.move(db, move_id)
  var own = access.own_progress(db, user)
  set_membership(edit own.ticks, move_id, is_ticked)
  save(edit db, user, own)
}

export mutation tick_all(user: User, edit db: State, move_ids: List<Text>) {
  var own = access.own_progress(db, user)
  for move_id in move_ids {
    _ = access.move(db, move_id)
    set_membership(edit own.ticks, move_id, true)
  }

  save(edit db, user, own)
}

export mutation set_favorite(user: User, edit db: State, move_id: Text, is_favorite: Bool) {
  _ = access.move(db, move_id)
  var own = access.own_progress(db, user)
  set_membership(edit own.favorites, move_id, is_favorite)
  save(edit db, user, own)
}

export mutation choose_park(user: User, edit db: State, park_id: Text) {
  _ = access.park(db, park_id)
  var own = access.own_progress(db, user)
  own.park_id = park_id
  save(edit db, user, own)
}

fn set_membership(edit ids: Set<Text>, id: Str, is_in: Bool) {
  if is_in { _ = ids.add(id) } else { _ = ids.swap_remove(id) }
}

fn save(edit db: State, user: User, take own: Progress) {
  db.progress.put(user.id, Private(user.id, own))
}
