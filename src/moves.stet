// The guide, as a member reads it.
import server/backend { User }
import ./access
import ./guide { MoveDetails }
import ./outlook { Outlook, ShownMove }
import ./state { State }

export query list(user: User, db: State) -> List<ShownMove> {
  Outlook(db, access.own_progress(db, user)).show_guide()
}

export query one(_user: User, db: State, id: Text) -> MoveDetails { access.move(db, id).details }
