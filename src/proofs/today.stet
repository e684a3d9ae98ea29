// What's true of a copy of the guide is true of the saved rows.
part of today

spec fn ready_count(guide: Guide, ticks: Set<Text>, place: Park) -> Int {
  Visit { guide, ticks, equipment: place.equipment }.ready_count()
}

proof fn counts_by_the_rows(db: State, own: Progress, guide: Guide, place: Park) {
  require every id: Text { identical(guide.get(id), db.moves.row(id)) }
  claim ready_count(guide, own.ticks, place)
    == guide.keys().count(id => is_ready(db, own, place, id))
}

proof fn way_leads_up(db: State, own: Progress, favorite: Text) {
  claim every id: Text {
    if facts.is_in_her_way(db, own, id, favorite) { leads_up(db.moves.contents(), id, favorite) }
  } by {
    chains.part_has_fewer_chains(db.moves.contents(), facts.unticked_moves(db, own), id, favorite)
  }
}
