// A member's plan for the park that she has chosen.
import server/backend { User }
import ./access
import ./advice { Nearest, Visit }
import ./facts { her_park, is_ready, saved_progress }
import ./guide { Guide }
import ./outlook { Outlook, ShownMove }
import ./park { Park }
import ./parks { ParkLink, ShownPark }
import ./progress { Progress }
import ./state { State }

// `moves` tie for nearest, at `steps` links back, and the best of them comes first.
pub data Swap { moves: List<ShownMove>, steps: Int }

pub type FavoriteAdvice = go_ahead | lead_ups_first(List<ShownMove>) | equipment_missing(Swap?)

// `parks` are those that have everything that the move needs.
pub data Favorite { move: ShownMove, advice: FavoriteAdvice, parks: List<ParkLink> }
pub data Elsewhere { move: ShownMove, parks: List<ParkLink> }

pub data Plan {
  park: ShownPark,
  ready: List<ShownMove>,
  favorites: List<Favorite>,
  elsewhere: List<Elsewhere>,  // She has the lead-ups for these, but this park lacks something.
  ticked_count: Int,
  move_count: Int,
}

export query plan(user: User, db: State) -> Plan? {
  // It's made from the caller's own saved row, so all that `plan_for` claims is true of hers.
  claim succeeds and identical(result, plan_for(db, saved_progress(db, user)))

  plan_for(db, access.own_progress(db, user))
}

// How many new moves she's ready to try at each park, by its id.
export query ready_counts(user: User, db: State) -> Map<Text, Int> {
  spec own = saved_progress(db, user)
  claim succeeds and every park_id: Text {
    if db.parks.row(park_id) is some(place) {
      result.get(park_id) == db.guide().keys().count(id => is_ready(db, own, place, id))
    } else {
      not result.has(park_id)
    }
  }

  (guide, progress) = (db.guide(), access.own_progress(db, user))
  prove every place: Park {
    ready_count(guide, progress.ticks, place)
      == guide.keys().count(id => is_ready(db, progress, place, id))
  } by {
    counts_by_the_rows(db, progress, guide, place)
  }

  count_ready(guide, progress.ticks, db.parks.all().to_map())
}

fn count_ready(guide: Guide, ticks: Set<Text>, all_parks: Map<Text, Park>) -> Map<Text, Int> {
  claim every id: Text { result.has(id) == all_parks.has(id) }
  claim every id, saved in all_parks { result.get(id) == ready_count(guide, ticks, saved) }

  var visit = Visit { guide, ticks, equipment: [] }, counts = Map<Text, Int>()
  for id, saved in all_parks {
    invariant identical(visit.guide, guide) and identical(visit.ticks, ticks)
    invariant every done, place in all_parks {
      _rest.has(done) or counts.get(done) == ready_count(guide, ticks, place)
    }

    visit.equipment = saved.equipment
    counts[id] = visit.ready_to_try().size
  }

  counts
}

spec fn ready_count(guide: Guide, ticks: Set<Text>, place: Park) -> Int {
  Visit { guide, ticks, equipment: place.equipment }.ready_count()
}

proof fn counts_by_the_rows(db: State, own: Progress, guide: Guide, place: Park) {
  require every id: Text { identical(guide.get(id), db.moves.row(id)) }
  claim ready_count(guide, own.ticks, place)
    == guide.keys().count(id => is_ready(db, own, place, id))

  visit = Visit { guide, ticks: own.ticks, equipment: place.equipment }
  unfold visit.ready_count()
  count_same(guide.keys(), id => visit.is_ready_for(id), id => is_ready(db, own, place, id))
}

// The park may have been removed since she chose it, and then no listed one has this id.
export query chosen_park_id(user: User, db: State) -> Text? {
  claim succeeds and result == saved_progress(db, user).park_id

  access.own_progress(db, user).park_id
}

export query park_name(user: User, db: State) -> Text? {
  claim succeeds and result == her_park(db, saved_progress(db, user))?.details.name

  db.parks.get(try access.own_progress(db, user).park_id)?.details.name
}

// It's none if she hasn't chosen a park, or if hers has been removed.
pub fn plan_for(db: State, own: Progress) -> Plan? {
  claim (result is not none) == (own.park_id is some(id) and db.parks.row(id) is not none)

  // She's shown every new move that suits her, and no other.
  claim if result is some(made) {
    every id: Text {
      (any move in made.ready { move.id == id }) == (suits(db, own, id) and not own.ticks.has(id))
    }
  }

  // A favorite never gives way to a move that she isn't ready for, or to bars that aren't there.
  claim if result is some(made) {
    every favorite in made.favorites {
      if favorite.advice is :equipment_missing(some(swap)) {
        every move in swap.moves { suits(db, own, move.id) }
      }
    }
  }

  park_id = try own.park_id
  chosen = try db.parks.get(park_id)
  mine = Outlook(db, own)
  all_moves = mine.show_guide()
  Plan {
    park: parks.shown_park(db, park_id, chosen),
    ready: mine.show_all(mine.visit.ready_to_try()),
    favorites: all_moves.filter(move => move.is_favorite).map(move => Favorite {
      move,
      advice: advice_for(mine, move),
      parks: parks.with_everything(db, move.needs),
    }),
    elsewhere: all_moves
      .filter(move => move.standing is :lacks_equipment)
      .map(move => Elsewhere { move, parks: parks.with_everything(db, move.needs) }),
    ticked_count: all_moves.count(move => move.standing is :ticked),
    move_count: all_moves.size,
  }
}

// By the saved rows, her park has all that the move needs, and she has ticked either it or all of
// its direct lead-ups.
spec fn suits(db: State, own: Progress, id: Text) -> Bool {
  own.park_id is some(park_id)
    and db.parks.row(park_id) is some(chosen)
    and db.moves.row(id) is some(move)
    and (every item in move.details.needs { chosen.equipment.has(item) })
    and (own.ticks.has(id) or (every easier in move.lead_ups { own.ticks.has(easier) }))
}

fn advice_for(mine: Outlook, favorite: ShownMove) -> FavoriteAdvice {
  claim if result is :equipment_missing(some(swap)) {
    every move in swap.moves { mine.visit.can_offer(move.id) }
  }

  if not favorite.missing.is_empty() {
    nearest = mine.visit.nearest_easier(favorite.id)
    return :equipment_missing(nearest.map(found => swap_for(mine, found)))
  }

  if favorite.standing is not :lacks_lead_ups { return :go_ahead }
  :lead_ups_first(mine.show_all(favorite.lead_ups).filter(move => move.standing is not :ticked))
}

// In a tie, a move that she can already do comes before a new one, and a harder before an easier.
fn swap_for(mine: Outlook, nearest: Nearest) -> Swap {
  moves = mine.show_all(nearest.ids).sorted_by(move => (move.standing is not :ticked, -move.level))
  Swap { moves, steps: nearest.steps }
}
