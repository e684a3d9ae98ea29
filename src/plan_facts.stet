// What claims mean by a right plan, and by right advice on a favorite. None of this runs.
import ./advice { FavoriteAdvice, Swap }
import ./chains { is_link, leads_up, leads_up_in }
import ./facts { her_park, is_equipped, suits }
import ./outlook { ShownMove, are_true_for, lists }
import ./progress { Progress }
import ./state { State }

pub spec fn is_right_advice(
  db: State,
  own: Progress,
  favorite: Text,
  advice: FavoriteAdvice,
) -> Bool {
  has_equipment = is_equipped(db, her_park(db, own), favorite)
  match advice {
    :go_ahead => suits(db, own, favorite)
    :lead_ups_first(lead_ups, _) => has_equipment
      and not suits(db, own, favorite)
      and every id: Text {
        lists(lead_ups, id)
          == (is_link(db.moves.contents(), id, favorite) and not own.ticks.has(id))
      }
    :equipment_missing(swap) => not has_equipment and is_nearest(db, own, favorite, swap)
  }
}

// There's none only if no move that she's ready to try is in her way.
pub spec fn is_right_start(
  db: State,
  own: Progress,
  favorite: Text,
  ready: [ShownMove],
  start: ShownMove?,
) -> Bool {
  opaque
  identical(start, ready.first_where(move => facts.is_in_her_way(db, own, move.id, favorite)))
}

// A swap has all the moves that suit her at that many links back, and no nearer one suits her.
// There's no swap only if nothing that leads up to the favorite suits her, however far back.
pub spec fn is_nearest(db: State, own: Progress, favorite: Text, swap: Swap?) -> Bool {
  moves = db.moves.contents()
  if swap is some(offered) {
    offered.steps >= 1
      and not offered.moves.is_empty()
      and are_true_for(offered.moves, db, own)
      and every id: Text {
        lists(offered.moves, id)
            == (suits(db, own, id) and leads_up_in(moves, id, favorite, offered.steps))
          and every fewer in 1..offered.steps {
            not (suits(db, own, id) and leads_up_in(moves, id, favorite, fewer))
          }
      }
  } else {
    every id: Text {
      if db.is_sound() and leads_up(moves, id, favorite) { not suits(db, own, id) }
    }
  }
}
