// The guide, as a member reads it.
import server/backend { User }
import ./access
import ./links
import ./outlook { Outlook, ShownMove }
import ./parks { ParkLink }
import ./state { State }

export query list(user: User, db: State) -> List<ShownMove> {
  Outlook(db, access.own_progress(db, user)).show_guide()
}

pub data MovePage {
  move: ShownMove,
  instructions: Text,
  easier: List<ShownMove>,
  harder: List<ShownMove>,
  unticked_before: List<ShownMove>,  // These lead up to it, directly or through others.
  parks: List<ParkLink>,             // These have everything that it needs.
}

export query one(user: User, db: State, id: Text) -> MovePage {
  saved = access.move(db, id)
  mine = Outlook(db, access.own_progress(db, user))
  before = links.all_easier_than(mine.visit.guide, id)
  MovePage {
    move: mine.show(id),
    instructions: saved.details.instructions,
    easier: mine.show_all(saved.lead_ups),
    harder: mine.show_all(links.next_after(mine.visit.guide, id)),
    unticked_before: mine.show_guide()
      .filter(move => before.has(move.id) and move.standing is not :ticked),
    parks: parks.with_everything(db, saved.details.needs),
  }
}
