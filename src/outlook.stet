// The guide as it looks to one member.
import unicode
import server/backend { User }
import ../share/equipment { Equipment }
import ../share/family { Family }
import ./access
import ./guide { Guide }
import ./links
import ./progress { Progress }
import ./state { State }

pub data ShownMove {
  key id: Text,
  name: Text,
  family: Family,
  goal: Text,
  needs: List<Equipment>,
  lead_ups: List<Text>,
  level: Int,
  is_ticked: Bool,
  is_favorite: Bool,
}

pub data Outlook { guide: Guide, levels: Map<Text, Int>, progress: Progress }

pub fn Outlook.new(db: State, user: User) -> Outlook {
  moves = db.guide()
  Outlook { levels: links.levels(moves), guide: moves, progress: access.own_progress(db, user) }
}

pub fn Outlook.show(self, id: Str) -> ShownMove {
  move = @guide[id]
  ShownMove {
    id,
    name: move.details.name,
    family: move.details.family,
    goal: move.details.goal,
    needs: move.details.needs,
    lead_ups: move.lead_ups,
    level: @levels[id],
    is_ticked: @progress.ticks.has(id),
    is_favorite: @progress.favorites.has(id),
  }
}

// The easiest come first, and those of one level are in order of name.
pub fn Outlook.show_all(self, ids: [Text]) -> List<ShownMove> {
  ids.map(id => @show(id)).sorted_by(move => (move.level, unicode.name_key(move.name)))
}
