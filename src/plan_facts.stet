// What claims mean by a right plan, and by right advice on a favorite. None of this runs.
import ./advice { FavoriteAdvice, Swap }
import ./chains { is_link, leads_up, leads_up_in }
import ./facts { has_lead_ups, has_move, her_park, is_equipped, is_ready, is_whole, suits }
import ./outlook { ShownMove, are_true_for, lists }
import ./plan { Elsewhere, Favorite, Plan }
import ./progress { Progress }
import ./state { State }

// ## The plan

// She's shown every new move that suits her, and no other.
pub spec fn are_the_ready_moves(ready: [ShownMove], db: State, own: Progress) -> Bool {
  are_true_for(ready, db, own)
    and every id: Text { lists(ready, id) == is_ready(db, own, her_park(db, own), id) }
}

// The moves for another park are those for which she lacks only the equipment.
pub spec fn are_the_moves_elsewhere(entries: [Elsewhere], db: State, own: Progress) -> Bool {
  place = her_park(db, own)
  every id: Text {
    (any entry in entries { entry.move.id == id })
      == (not own.ticks.has(id) and has_lead_ups(db, own, id) and not is_equipped(db, place, id))
  }
}

// Her favorites are the moves that she has starred and that are still in the guide.
pub spec fn are_her_favorites(favorites: [Favorite], db: State, own: Progress) -> Bool {
  every id: Text {
    (any favorite in favorites { favorite.move.id == id })
      == (own.favorites.has(id) and has_move(db, id))
  }
}

// Each favorite that lacks equipment gets the nearest easier moves, if there are any, and no other
// does. So none gives way to a move that she isn't ready for, or to bars that aren't there.
pub spec fn has_right_advice(made: Plan, db: State, own: Progress) -> Bool {
  every favorite in made.favorites {
    favorite.move.is_true_for(db, own)
      and is_right_advice(db, own, favorite.move.id, favorite.advice)
  }
}

// She starts with the first of the moves that she's ready to try that's in the favorite's way.
pub spec fn has_right_starts(made: Plan, db: State, own: Progress) -> Bool {
  every favorite in made.favorites {
    if favorite.advice is :lead_ups_first(_, start) {
      is_right_start(db, own, favorite.move.id, made.ready, start)
    }
  }
}

// She's never started on a move that she has ticked, that won't help, or that she can't try here.
pub spec fn has_no_useless_start(made: Plan, db: State, own: Progress) -> Bool {
  every favorite in made.favorites {
    if favorite.advice is :lead_ups_first(_, some(start)) {
      not own.ticks.has(start.id)
        and leads_up(db.moves.contents(), start.id, favorite.move.id)
        and has_lead_ups(db, own, start.id)
        and start.is_true_for(db, own)
        and is_whole(made.park.equipment, start.setups.hers().needs)
    }
  }
}

// Whatever she's told to do here, the park has all the equipment that's shown with it.
pub spec fn needs_only_what_is_there(made: Plan) -> Bool {
  (every move in made.ready { is_whole(made.park.equipment, move.setups.hers().needs) })
    and every favorite in made.favorites {
      if favorite.advice is :equipment_missing(swap) {
        favorite.move.setups.hers().note is none
          and if swap is some(offered) {
            every move in offered.moves { is_whole(made.park.equipment, move.setups.hers().needs) }
          }
      } else {
        is_whole(made.park.equipment, favorite.move.setups.hers().needs)
      }
    }
}

// ## One favorite

pub spec fn is_right_advice(
  db: State,
  own: Progress,
  favorite: Text,
  advice: FavoriteAdvice,
) -> Bool {
  has_equipment = is_equipped(db, her_park(db, own), favorite)
  match advice {
    :go_ahead => suits(db, own, favorite)
    :lead_ups_first(lead_ups, _) => has_equipment
      and not suits(db, own, favorite)
      and every id: Text {
        lists(lead_ups, id)
          == (is_link(db.moves.contents(), id, favorite) and not own.ticks.has(id))
      }
    :equipment_missing(swap) => not has_equipment and is_nearest(db, own, favorite, swap)
  }
}

// There's none only if no move that she's ready to try is in her way.
pub spec fn is_right_start(
  db: State,
  own: Progress,
  favorite: Text,
  ready: [ShownMove],
  start: ShownMove?,
) -> Bool {
  opaque
  identical(start, ready.first_where(move => facts.is_in_her_way(db, own, move.id, favorite)))
}

// A swap has all the moves that suit her at that many links back, and no nearer one suits her.
// There's no swap only if nothing that leads up to the favorite suits her, however far back.
pub spec fn is_nearest(db: State, own: Progress, favorite: Text, swap: Swap?) -> Bool {
  moves = db.moves.contents()
  if swap is some(offered) {
    offered.steps >= 1
      and not offered.moves.is_empty()
      and are_true_for(offered.moves, db, own)
      and every id: Text {
        lists(offered.moves, id)
            == (suits(db, own, id) and leads_up_in(moves, id, favorite, offered.steps))
          and every fewer in 1..offered.steps {
            not (suits(db, own, id) and leads_up_in(moves, id, favorite, fewer))
          }
      }
  } else {
    every id: Text {
      if db.is_sound() and leads_up(moves, id, favorite) { not suits(db, own, id) }
    }
  }
}
