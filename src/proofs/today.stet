// What's true of a copy of the guide is true of the saved rows.
part of today

spec fn ready_count(guide: Guide, ticks: Set<Text>, place: Park) -> Int {
  Visit { guide, ticks, equipment: place.equipment }.ready_count()
}

proof fn counts_by_the_rows(db: State, own: Progress, guide: Guide, place: Park) {
  require every id: Text { identical(guide.get(id), db.moves.row(id)) }
  claim ready_count(guide, own.ticks, place)
    == guide.keys().count(id => is_ready(db, own, place, id))
}

proof fn searches_the_rows(db: State, own: Progress, mine: Outlook, favorite: Text) {
  spec saved = db.moves.contents()
  spec copied = SpecMap.of(mine.visit.guide)

  require mine.is_made_from(db, own)

  claim every id: Text { mine.visit.suits(id) == suits(db, own, id) }
  claim every steps: Int {
    every id: Text {
      leads_up_in(saved, id, favorite, steps) == leads_up_in(copied, id, favorite, steps)
    }
  } by {
    chains.copy_has_same_chains(saved, copied, favorite, steps)
  }

  claim every id: Text {
    if db.is_sound() and leads_up(saved, id, favorite) {
      any steps in 1..=mine.visit.guide.size { leads_up_in(copied, id, favorite, steps) }
    }
  } by {
    chains.copy_leads_up_alike(saved, copied, id, favorite)
    chains.chain_is_short(copied, id, favorite)
  }
}

spec fn is_unticked_part(copied: Guide, db: State, own: Progress) -> Bool {
  opaque
  chains.are_alike(facts.unticked_moves(db, own), SpecMap.of(copied))
}

spec fn has_no_tick(shown: [ShownMove], own: Progress) -> Bool {
  every move in shown { not own.ticks.has(move.id) }
}

proof fn looks_back_in_the_rows(db: State, own: Progress, unticked: Guide, favorite: Text) {
  require is_unticked_part(unticked, db, own)
  claim every id: Text {
    leads_up(facts.unticked_moves(db, own), id, favorite)
      == leads_up(SpecMap.of(unticked), id, favorite)
  } by {
    chains.copy_leads_up_alike(facts.unticked_moves(db, own), SpecMap.of(unticked), id, favorite)
  }
}

proof fn way_leads_up(db: State, own: Progress, favorite: Text) {
  claim every id: Text {
    if facts.is_in_her_way(db, own, id, favorite) { leads_up(db.moves.contents(), id, favorite) }
  } by {
    chains.part_has_fewer_chains(db.moves.contents(), facts.unticked_moves(db, own), id, favorite)
  }
}
