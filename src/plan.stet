// A member's plan for the park that she has chosen. plan_facts.stet spells out what its claims say.
part proofs/plan

import ./advice { Adviser, FavoriteAdvice }
import ./chains
import ./facts { has_move, her_park }
import ./outlook { Outlook, ShownMove, lists }
import ./parks { ParkLink, ShownPark }
import ./plan_facts {
  are_her_favorites, are_the_moves_elsewhere, are_the_ready_moves, has_no_useless_start,
  has_right_advice, has_right_starts, needs_only_what_is_there,
}
import ./progress { Progress }
import ./state { State }

// `parks` are those that have all of one of the move's setups.
pub data Favorite { move: ShownMove, advice: FavoriteAdvice, parks: List<ParkLink> }
pub data Elsewhere { move: ShownMove, parks: List<ParkLink> }

pub data Plan {
  park: ShownPark,
  ready: List<ShownMove>,
  favorites: List<Favorite>,
  elsewhere: List<Elsewhere>,  // She has the lead-ups for these, but this park lacks something.
  ticked_count: Int,
  move_count: Int,
}

// It's none if she hasn't chosen a park, or if hers has been removed.
pub fn plan_for(db: State, own: Progress) -> Plan? {
  spec place = her_park(db, own)
  claim (result is none) == (place is none)
  claim if result is some(made) {
    made.park.id == own.park_id and made.park.equipment == place?.equipment
  }

  claim if result is some(made) { are_the_ready_moves(made.ready, db, own) }
  claim if result is some(made) { are_the_moves_elsewhere(made.elsewhere, db, own) }
  claim if result is some(made) { are_her_favorites(made.favorites, db, own) }
  claim if result is some(made) { has_right_advice(made, db, own) }
  claim if result is some(made) { has_right_starts(made, db, own) }
  claim if result is some(made) { has_no_useless_start(made, db, own) } by { ways_lead_up(db, own) }
  claim if result is some(made) { needs_only_what_is_there(made) }

  park_id = try own.park_id
  chosen = try db.parks.get(park_id)
  adviser = Adviser(db, own)
  mine = adviser.mine
  all_moves = mine.show_guide()
  starred = all_moves.filter(move => move.is_favorite)
  prove every id: Text {
    lists(starred, id) == (own.favorites.has(id) and has_move(db, id))
  }

  Plan {
    park: parks.shown_park(db, park_id, chosen),
    ready: adviser.ready,
    favorites: starred.map(move => Favorite {
      move,
      advice: adviser.advice_for(move),
      parks: parks_for(db, mine, move.id),
    }),
    elsewhere: all_moves
      .filter(move => move.standing is :lacks_equipment)
      .map(move => Elsewhere { move, parks: parks_for(db, mine, move.id) }),
    ticked_count: all_moves.count(move => move.standing is :ticked),
    move_count: all_moves.size,
  }
}

fn parks_for(db: State, mine: Outlook, id: Text) -> List<ParkLink> {
  claim every own: Progress {
    if mine.is_made_from(db, own) { parks.are_all_equipped_for(result, db, id) }
  }

  parks.with_everything(db, mine.visit.guide[id].details)
}
