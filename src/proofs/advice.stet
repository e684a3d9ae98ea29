// What's true of a copy of the guide is true of the saved rows.
part of advice

proof fn searches_the_rows(db: State, own: Progress, mine: Outlook, favorite: Text) {
  spec saved = db.moves.contents()
  spec copied = SpecMap.of(mine.visit.guide)

  require mine.is_made_from(db, own)

  claim every id: Text { mine.visit.suits(id) == suits(db, own, id) }
  claim every steps: Int {
    every id: Text {
      leads_up_in(saved, id, favorite, steps) == leads_up_in(copied, id, favorite, steps)
    }
  } by {
    chains.copy_has_same_chains(saved, copied, favorite, steps)
  }

  claim every id: Text {
    if db.is_sound() and leads_up(saved, id, favorite) {
      any steps in 1..=mine.visit.guide.size { leads_up_in(copied, id, favorite, steps) }
    }
  } by {
    chains.copy_leads_up_alike(saved, copied, id, favorite)
    chains.chain_is_short(copied, id, favorite)
  }
}

spec fn is_unticked_part(copied: Guide, db: State, own: Progress) -> Bool {
  opaque
  chains.are_alike(facts.unticked_moves(db, own), SpecMap.of(copied))
}

proof fn looks_back_in_the_rows(db: State, own: Progress, unticked: Guide, favorite: Text) {
  require is_unticked_part(unticked, db, own)
  claim every id: Text {
    leads_up(facts.unticked_moves(db, own), id, favorite)
      == leads_up(SpecMap.of(unticked), id, favorite)
  } by {
    chains.copy_leads_up_alike(facts.unticked_moves(db, own), SpecMap.of(unticked), id, favorite)
  }
}
