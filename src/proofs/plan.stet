// A way through her unticked moves is a way through the guide.
part of plan

proof fn ways_lead_up(db: State, own: Progress) {
  spec moves = db.moves.contents()
  claim every favorite: Text {
    every id: Text {
      if facts.is_in_her_way(db, own, id, favorite) { chains.leads_up(moves, id, favorite) }
    }
  } by {
    chains.part_has_fewer_chains(moves, facts.unticked_moves(db, own), id, favorite)
  }
}
