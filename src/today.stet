// A member's plan for the park that she has chosen.
import server/backend { User }
import ./access
import ./advice { Nearest, Visit }
import ./outlook { Outlook, ShownMove }
import ./parks { ParkLink, ShownPark }
import ./progress { Progress }
import ./state { State }

// `moves` tie for nearest, at `steps` links back, and the best of them comes first.
pub data Swap { moves: List<ShownMove>, steps: Int }

pub type FavoriteAdvice = go_ahead | lead_ups_first(List<ShownMove>) | equipment_missing(Swap?)

// `parks` are those that have everything that the move needs.
pub data Favorite { move: ShownMove, advice: FavoriteAdvice, parks: List<ParkLink> }
pub data Elsewhere { move: ShownMove, parks: List<ParkLink> }

pub data Plan {
  park: ShownPark,
  ready: List<ShownMove>,
  favorites: List<Favorite>,
  elsewhere: List<Elsewhere>,  // She has the lead-ups for these, but this park lacks something.
  ticked_count: Int,
  move_count: Int,
}

export query plan(user: User, db: State) -> Plan? { plan_for(db, access.own_progress(db, user)) }

// How many new moves she's ready to try at each park, by its id.
export query ready_counts(user: User, db: State) -> Map<Text, Int> {
  var visit = Visit { guide: db.guide(), ticks: access.own_progress(db, user).ticks, equipment: [] }
  var counts = Map<Text, Int>()
  for row in db.parks.all() {
    visit.equipment = row.value().equipment
    counts[row.key()] = visit.ready_to_try().size
  }

  counts
}

export query park_name(user: User, db: State) -> Text? {
  db.parks.get(try access.own_progress(db, user).park_id)?.details.name
}

// It's none if she hasn't chosen a park, or if hers has been removed.
pub fn plan_for(db: State, own: Progress) -> Plan? {
  park_id = try own.park_id
  chosen = try db.parks.get(park_id)
  mine = Outlook(db, own)
  all_moves = mine.show_guide()
  Plan {
    park: parks.shown_park(db, park_id, chosen),
    ready: mine.show_all(mine.visit.ready_to_try()),
    favorites: all_moves.filter(move => move.is_favorite).map(move => Favorite {
      move,
      advice: advice_for(mine, move),
      parks: parks.with_everything(db, move.needs),
    }),
    elsewhere: all_moves
      .filter(move => move.standing is :lacks_equipment)
      .map(move => Elsewhere { move, parks: parks.with_everything(db, move.needs) }),
    ticked_count: all_moves.count(move => move.standing is :ticked),
    move_count: all_moves.size,
  }
}

fn advice_for(mine: Outlook, favorite: ShownMove) -> FavoriteAdvice {
  if not favorite.missing.is_empty() {
    nearest = mine.visit.nearest_easier(favorite.id)
    return :equipment_missing(nearest.map(found => swap_for(mine, found)))
  }

  if favorite.standing is not :lacks_lead_ups { return :go_ahead }
  :lead_ups_first(mine.show_all(favorite.lead_ups).filter(move => move.standing is not :ticked))
}

// In a tie, a move that she can already do comes before a new one, and a harder before an easier.
fn swap_for(mine: Outlook, nearest: Nearest) -> Swap {
  moves = mine.show_all(nearest.ids).sorted_by(move => (move.standing is not :ticked, -move.level))
  Swap { moves, steps: nearest.steps }
}
