// The guide as it looks to one member, at the park that she has chosen.
import ../share/equipment { Equipment }
import ../share/family { Family }
import ./advice { Standing, Visit }
import ./links
import ./name_order
import ./state { State }
import ./progress { Progress }

pub data ShownMove {
  key id: Text,
  name: Text,
  family: Family,
  goal: Text,
  needs: List<Equipment>,
  missing: List<Equipment>,  // This is what it needs and her park lacks.
  lead_ups: List<Text>,
  level: Int,
  standing: Standing,
  is_favorite: Bool,
}

pub data Outlook { visit: Visit, levels: Map<Text, Int>, favorites: Set<Text> }

// Until she has chosen a park, she's taken to have no equipment.
pub fn Outlook.new(db: State, own: Progress) -> Outlook {
  chosen = if own.park_id is some(id) { db.parks.get(id) } else { none }
  visit = Visit { guide: db.guide(), ticks: own.ticks, equipment: chosen?.equipment else [] }

  Outlook { levels: links.levels(visit.guide), visit, favorites: own.favorites }
}

pub fn Outlook.show(self, id: Str) -> ShownMove {
  move = @visit.guide[id]
  ShownMove {
    id,
    name: move.details.name,
    family: move.details.family,
    goal: move.details.goal,
    needs: move.details.needs,
    missing: advice.missing(move.details.needs, @visit.equipment),
    lead_ups: move.lead_ups,
    level: @levels[id],
    standing: @visit.standing(id),
    is_favorite: @favorites.has(id),
  }
}

// The easiest come first, and those of one level are in order of name.
pub fn Outlook.show_all(self, ids: [Text]) -> List<ShownMove> {
  ids.map(id => @show(id)).sorted_by(move => (move.level, name_order.sort_key(move.name)))
}

pub fn Outlook.show_guide(self) -> List<ShownMove> { @show_all(@visit.guide.keys()) }
