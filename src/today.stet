// A member's plan for the park that she has chosen.
part proofs/today

import server/backend { User }
import ./advice { Adviser, FavoriteAdvice }
import ./chains { leads_up }
import ./facts { has_lead_ups, has_move, her_park, is_equipped, is_ready, is_whole, suits }
import ./guide { Guide }
import ./outlook { Outlook, ShownMove, are_true_for, lists }
import ./park { Park }
import ./parks { ParkLink, ShownPark }
import ./plan_facts { is_right_advice, is_right_start }
import ./progress { Progress }
import ./state { State, saved_progress }
import ./visit { Visit }

// `parks` are those that have all of one of the move's setups.
pub data Favorite { move: ShownMove, advice: FavoriteAdvice, parks: List<ParkLink> }
pub data Elsewhere { move: ShownMove, parks: List<ParkLink> }

pub data Plan {
  park: ShownPark,
  ready: List<ShownMove>,
  favorites: List<Favorite>,
  elsewhere: List<Elsewhere>,  // She has the lead-ups for these, but this park lacks something.
  ticked_count: Int,
  move_count: Int,
}

export query plan(user: User, db: State) -> Plan? {
  // It's made from the caller's own saved row, so all that `plan_for` claims is true of hers.
  claim succeeds and identical(result, plan_for(db, saved_progress(db, user)))

  plan_for(db, db.own_progress(user))
}

// How many new moves she's ready to try at each park, by its id.
export query ready_counts(user: User, db: State) -> Map<Text, Int> {
  spec own = saved_progress(db, user)
  claim succeeds and every park_id: Text {
    if db.parks.row(park_id) is some(place) {
      result.get(park_id) == db.guide().keys().count(id => is_ready(db, own, place, id))
    } else {
      not result.has(park_id)
    }
  }

  (guide, progress) = (db.guide(), db.own_progress(user))
  prove every place: Park {
    ready_count(guide, progress.ticks, place)
      == guide.keys().count(id => is_ready(db, progress, place, id))
  } by {
    counts_by_the_rows(db, progress, guide, place)
  }

  count_ready(guide, progress.ticks, db.parks.all().to_map())
}

fn count_ready(guide: Guide, ticks: Set<Text>, all_parks: Map<Text, Park>) -> Map<Text, Int> {
  claim every id: Text { result.has(id) == all_parks.has(id) }
  claim every id, saved in all_parks { result.get(id) == ready_count(guide, ticks, saved) }

  var visit = Visit { guide, ticks, equipment: [] }, counts = Map<Text, Int>()
  for id, saved in all_parks {
    visit.equipment = saved.equipment
    counts[id] = visit.ready_to_try().size
  }

  counts
}

// The park may have been removed since she chose it, and then no listed one has this id.
export query chosen_park_id(user: User, db: State) -> Text? {
  claim succeeds and result == saved_progress(db, user).park_id

  db.own_progress(user).park_id
}

export query park_name(user: User, db: State) -> Text? {
  claim succeeds and result == her_park(db, saved_progress(db, user))?.details.name

  db.parks.get(try db.own_progress(user).park_id)?.details.name
}

// It's none if she hasn't chosen a park, or if hers has been removed.
pub fn plan_for(db: State, own: Progress) -> Plan? {
  spec place = her_park(db, own)
  claim (result is none) == (place is none)
  claim if result is some(made) {
    made.park.id == own.park_id and made.park.equipment == place?.equipment
  }

  // She's shown every new move that suits her, and no other.
  claim if result is some(made) {
    are_true_for(made.ready, db, own)
      and every id: Text { lists(made.ready, id) == is_ready(db, own, place, id) }
  }

  // The moves for another park are those for which she lacks only the equipment.
  claim if result is some(made) {
    every id: Text {
      (any entry in made.elsewhere { entry.move.id == id })
        == (not own.ticks.has(id) and has_lead_ups(db, own, id) and not is_equipped(db, place, id))
    }
  }

  // Her favorites are the moves that she has starred and that are still in the guide.
  claim if result is some(made) {
    every id: Text {
      (any favorite in made.favorites { favorite.move.id == id })
        == (own.favorites.has(id) and has_move(db, id))
    }
  }

  // Each that lacks equipment gets the nearest easier moves, if there are any, and no other does.
  claim if result is some(made) {
    every favorite in made.favorites {
      favorite.move.is_true_for(db, own)
        and is_right_advice(db, own, favorite.move.id, favorite.advice)
    }
  }

  // A favorite never gives way to a move that she isn't ready for, or to bars that aren't there.
  claim if result is some(made) {
    every favorite in made.favorites {
      if favorite.advice is :equipment_missing(some(swap)) {
        every move in swap.moves { suits(db, own, move.id) }
      }
    }
  }

  // She starts with the first of the moves that she's ready to try that's in the favorite's way.
  claim if result is some(made) {
    every favorite in made.favorites {
      if favorite.advice is :lead_ups_first(_, start) {
        is_right_start(db, own, favorite.move.id, made.ready, start)
      }
    }
  }

  // She's never started on a move that she has ticked, that won't help, or that she can't try here.
  claim if result is some(made) {
    every favorite in made.favorites {
      if favorite.advice is :lead_ups_first(_, some(start)) {
        not own.ticks.has(start.id)
          and leads_up(db.moves.contents(), start.id, favorite.move.id)
          and has_lead_ups(db, own, start.id)
          and start.is_true_for(db, own)
          and is_whole(made.park.equipment, start.needs)
      }
    }
  } by {
    way_leads_up(db, own, favorite.move.id)
  }

  // Whatever she's told to do here, the park has all the equipment that's shown with it.
  claim if result is some(made) {
    (every move in made.ready { is_whole(made.park.equipment, move.needs) })
      and every favorite in made.favorites {
        if favorite.advice is :equipment_missing(swap) {
          favorite.move.note is none
            and if swap is some(offered) {
              every move in offered.moves { is_whole(made.park.equipment, move.needs) }
            }
        } else {
          is_whole(made.park.equipment, favorite.move.needs)
        }
      }
  }

  park_id = try own.park_id
  chosen = try db.parks.get(park_id)
  adviser = Adviser(db, own)
  mine = adviser.mine
  all_moves = mine.show_guide()
  Plan {
    park: parks.shown_park(db, park_id, chosen),
    ready: adviser.ready,
    favorites: all_moves.filter(move => move.is_favorite).map(move => Favorite {
      move,
      advice: adviser.advice_for(move),
      parks: parks_for(db, mine, move.id),
    }),
    elsewhere: all_moves
      .filter(move => move.standing is :lacks_equipment)
      .map(move => Elsewhere { move, parks: parks_for(db, mine, move.id) }),
    ticked_count: all_moves.count(move => move.standing is :ticked),
    move_count: all_moves.size,
  }
}

fn parks_for(db: State, mine: Outlook, id: Text) -> List<ParkLink> {
  claim every own: Progress {
    if mine.is_made_from(db, own) { parks.are_all_equipped_for(result, db, id) }
  }

  parks.with_everything(db, mine.visit.guide[id].details)
}
