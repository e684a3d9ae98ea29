// The guide, as a member reads it.
import server/backend { User }
import ./access
import ./chains { is_link, leads_up }
import ./facts { has_move }
import ./links
import ./outlook { Outlook, ShownMove, are_true_for, lists }
import ./parks { ParkLink }
import ./state { State, saved_progress }

export query list(user: User, db: State) -> List<ShownMove> {
  // The map has every move, and marks as ready to try exactly those that are.
  claim succeeds and are_true_for(result, db, saved_progress(db, user))
  claim succeeds and every id: Text { lists(result, id) == (db.moves.row(id) is not none) }

  Outlook(db, db.own_progress(user)).show_guide()
}

pub data MovePage {
  move: ShownMove,  // This has the note of every setup.
  instructions: Text,
  easier: List<ShownMove>,
  harder: List<ShownMove>,
  unticked_before: List<ShownMove>,  // These lead up to it, directly or through others.
  parks: List<ParkLink>,             // These have all of one of its setups.
}

export query one(user: User, db: State, id: Text) -> MovePage {
  spec own = saved_progress(db, user)
  spec all_moves = db.moves.contents()
  claim succeeds == (db.moves.row(id) is not none)

  // The move and its neighbors are marked by the same rule as on the map.
  claim if succeeds {
    result.move.id == id and result.move.is_true_with(:all, db, own)
  }

  claim if succeeds {
    are_true_for(result.easier, db, own)
      and are_true_for(result.harder, db, own)
      and are_true_for(result.unticked_before, db, own)
  }

  claim if succeeds {
    every other: Text {
      lists(result.easier, other) == is_link(all_moves, other, id)
        and lists(result.harder, other) == is_link(all_moves, id, other)
    }
  }

  // One press ticks all of these, so none may be a move that doesn't lead up to this one.
  claim if succeeds {
    every other: Text {
      lists(result.unticked_before, other)
        == (has_move(db, other) and leads_up(all_moves, other, id) and not own.ticks.has(other))
    }
  }

  claim if succeeds { parks.are_all_equipped_for(result.parks, db, id) }

  saved = access.move(db, id)
  mine = Outlook(db, db.own_progress(user))
  before = links.all_easier_than(mine.visit.guide, id)
  prove every other: Text { before.has(other) == leads_up(all_moves, other, id) } by {
    chains.copy_leads_up_alike(all_moves, SpecMap.of(mine.visit.guide), other, id)
  }

  MovePage {
    move: mine.show(id, notes: :all),
    instructions: saved.details.instructions,
    easier: mine.show_all(saved.lead_ups),
    harder: mine.show_all(links.next_after(mine.visit.guide, id)),
    unticked_before: mine.show_guide()
      .filter(move => before.has(move.id) and move.standing is not :ticked),
    parks: parks.with_everything(db, saved.details),
  }
}
