// The guide as it looks to one member, at the park that she has chosen.
import ../share/family { Family }
import ../share/shown_setups { Notes, ShownSetups }
import ./facts { equipment_at, has_lead_ups, her_park, is_equipped, is_ready }
import ./links
import ./name_order
import ./progress { Progress }
import ./setups
import ./state { State }
import ./visit { Standing, Visit }

pub data ShownMove {
  key id: Text,
  name: Text,
  family: Family,
  goal: Text,
  setups: ShownSetups,
  lead_ups: List<Text>,
  level: Int,
  standing: Standing,
  is_favorite: Bool,
}

// The move is in the guide, and each of its marks is what the saved rows call for.
pub spec fn ShownMove.is_true_with(self, notes: Notes, db: State, own: Progress) -> Bool {
  place = her_park(db, own)
  db.moves.row(@id) is some(saved)
    and @name == saved.details.name
    and @family == saved.details.family
    and @goal == saved.details.goal
    and facts.are_shown_truly(@setups, saved.details, equipment_at(place), notes)
    and @lead_ups == saved.lead_ups
    and @is_favorite == own.favorites.has(@id)
    and @setups.fits() == is_equipped(db, place, @id)
    and @setups.fits() == facts.is_whole(equipment_at(place), @setups.hers().needs)
    and (@setups.fits() or @setups.hers().note is none or notes is :all)
    and (@standing is :ticked) == own.ticks.has(@id)
    and (@standing is :ready) == is_ready(db, own, place, @id)
    and (@standing is :lacks_lead_ups) != (own.ticks.has(@id) or has_lead_ups(db, own, @id))
}

// The same, for a move in a list.
pub spec fn ShownMove.is_true_for(self, db: State, own: Progress) -> Bool {
  @is_true_with(:hers_if_it_fits, db, own)
}

pub spec fn are_true_for(shown: [ShownMove], db: State, own: Progress) -> Bool {
  every move in shown { move.is_true_for(db, own) }
}

pub spec fn lists(shown: [ShownMove], id: Text) -> Bool {
  any move in shown { move.id == id }
}

pub data Outlook { visit: Visit, levels: Map<Text, Int>, favorites: Set<Text> }

pub spec fn Outlook.is_made_from(self, db: State, own: Progress) -> Bool {
  (every id: Text { identical(@visit.guide.get(id), db.moves.row(id)) })
    and @visit.equipment == (her_park(db, own)?.equipment else [])
    and identical(@visit.ticks, own.ticks)
    and identical(@favorites, own.favorites)
}

// Until she has chosen a park, she's taken to have no equipment.
pub fn Outlook.new(db: State, own: Progress) -> Outlook {
  claim result.is_made_from(db, own)

  chosen = if own.park_id is some(id) { db.parks.get(id) } else { none }
  visit = Visit { guide: db.guide(), ticks: own.ticks, equipment: chosen?.equipment else [] }

  Outlook { levels: links.levels(visit.guide), visit, favorites: own.favorites }
}

pub fn Outlook.show(self, id: Str, notes: Notes = :hers_if_it_fits) -> ShownMove {
  claim result.id == id
  claim every db: State {
    every own: Progress {
      if @is_made_from(db, own) { result.is_true_with(notes, db, own) }
    }
  }

  move = @visit.guide[id]
  ShownMove {
    id,
    name: move.details.name,
    family: move.details.family,
    goal: move.details.goal,
    setups: setups.show(move.details, @visit.equipment, notes),
    lead_ups: move.lead_ups,
    level: @levels[id],
    standing: @visit.standing(id),
    is_favorite: @favorites.has(id),
  }
}

// They go by level, and then by name.
pub fn Outlook.show_all(self, ids: [Text]) -> List<ShownMove> {
  claim every db: State {
    every own: Progress {
      if @is_made_from(db, own) { are_true_for(result, db, own) }
    }
  }

  claim every id: Text { lists(result, id) == ids.has(id) }

  ids.map(id => @show(id)).sorted_by(move => name_order.move_key(move.level, move.name))
}

pub fn Outlook.show_guide(self) -> List<ShownMove> { @show_all(@visit.guide.keys()) }
