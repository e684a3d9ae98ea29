// The guide, as a member reads it.
import server/backend { User }
import ./access
import ./guide { MoveDetails }
import ./state { State }

pub data ListedMove { key id: Text, details: MoveDetails, lead_ups: List<Text> }

export query list(_user: User, db: State) -> List<ListedMove> {
  db.moves.all().map(row => ListedMove {
    id: row.key(),
    details: row.value().details,
    lead_ups: row.value().lead_ups,
  })
}

export query one(_user: User, db: State, id: Text) -> MoveDetails { access.move(db, id).details }
