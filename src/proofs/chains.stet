// Lemmas about chains of links.
part of chains

pub proof fn chain_leads_up(moves: Moves, easier: Text, harder: Text, length: Length) {
  require length.steps >= 1, leads_up_in(moves, easier, harder, length.steps)
  claim leads_up(moves, easier, harder)
}

pub proof fn link_extends_chain(moves: Moves, easier: Text, between: Text, harder: Text) {
  require is_link(moves, easier, between), between == harder or leads_up(moves, between, harder)
  claim leads_up(moves, easier, harder)

  if between == harder {
    prove leads_up_in(moves, between, harder, 0)
    chain_leads_up(moves, easier, harder, Length { steps: 1 })
  }

  prove every length: Length {
    if length.steps >= 1 and leads_up_in(moves, between, harder, length.steps) {
      leads_up(moves, easier, harder)
    }
  } by {
    chain_leads_up(moves, easier, harder, Length { steps: length.steps + 1 })
  }
}

pub proof fn chain_extends_link(moves: Moves, easier: Text, between: Text, harder: Text) {
  require easier == between or leads_up(moves, easier, between), is_link(moves, between, harder)
  claim leads_up(moves, easier, harder)

  prove every length: Length {
    if length.steps >= 1 and leads_up_in(moves, easier, between, length.steps) {
      leads_up(moves, easier, harder)
    }
  } by {
    one_link_higher(moves, between, harder, length.steps)
  }
}

proof fn one_link_higher(moves: Moves, between: Text, harder: Text, steps: Int) {
  require steps >= 0, is_link(moves, between, harder)
  claim every easier: Text {
    if leads_up_in(moves, easier, between, steps) { leads_up_in(moves, easier, harder, steps + 1) }
  }

  if steps >= 1 { one_link_higher(moves, between, harder, steps - 1) }
}

// `found` has the lead-ups of `harder`, and those of each move that it has.
pub spec fn is_closed(moves: Moves, found: Set<Text>, harder: Text) -> Bool {
  every between: Text {
    every easier: Text {
      if (between == harder or found.has(between)) and is_link(moves, easier, between) {
        found.has(easier)
      }
    }
  }
}

pub proof fn closed_set_has_all(moves: Moves, found: Set<Text>, harder: Text) {
  require is_closed(moves, found, harder)
  claim every easier: Text {
    if leads_up(moves, easier, harder) { found.has(easier) }
  }

  prove every length: Length {
    every easier: Text {
      if length.steps >= 1 and leads_up_in(moves, easier, harder, length.steps) {
        found.has(easier)
      }
    }
  } by {
    closed_set_has_chain(moves, found, harder, length.steps)
  }
}

proof fn closed_set_has_chain(moves: Moves, found: Set<Text>, harder: Text, steps: Int) {
  require is_closed(moves, found, harder)
  claim every easier: Text {
    if steps >= 1 and leads_up_in(moves, easier, harder, steps) { found.has(easier) }
  }

  if steps >= 1 { closed_set_has_chain(moves, found, harder, steps - 1) }
}

pub spec fn are_alike(moves: Moves, copied: Moves) -> Bool {
  every id: Text { moves.get(id) == copied.get(id) }
}

pub proof fn copy_has_same_chains(moves: Moves, copied: Moves, harder: Text, steps: Int) {
  require are_alike(moves, copied)
  claim every easier: Text {
    leads_up_in(moves, easier, harder, steps) == leads_up_in(copied, easier, harder, steps)
  }

  if steps >= 1 { copy_has_same_chains(moves, copied, harder, steps - 1) }
}

pub proof fn copy_leads_up_alike(moves: Moves, copied: Moves, easier: Text, harder: Text) {
  require are_alike(moves, copied)
  claim leads_up(moves, easier, harder) == leads_up(copied, easier, harder)

  prove every length: Length {
    leads_up_in(moves, easier, harder, length.steps)
      == leads_up_in(copied, easier, harder, length.steps)
  } by {
    copy_has_same_chains(moves, copied, harder, length.steps)
  }
}

pub spec fn is_part_of(some_moves: Moves, moves: Moves) -> Bool {
  every id: Text {
    not some_moves.has(id) or some_moves.get(id) == moves.get(id)
  }
}

pub proof fn part_has_fewer_chains(moves: Moves, some_moves: Moves, easier: Text, harder: Text) {
  require is_part_of(some_moves, moves)
  claim if leads_up(some_moves, easier, harder) { leads_up(moves, easier, harder) }

  prove every length: Length {
    if leads_up_in(some_moves, easier, harder, length.steps) {
      leads_up_in(moves, easier, harder, length.steps)
    }
  } by {
    chain_is_in_whole(moves, some_moves, harder, length.steps)
  }
}

proof fn chain_is_in_whole(moves: Moves, some_moves: Moves, harder: Text, steps: Int) {
  require is_part_of(some_moves, moves)
  claim every easier: Text {
    if leads_up_in(some_moves, easier, harder, steps) { leads_up_in(moves, easier, harder, steps) }
  }

  if steps >= 1 { chain_is_in_whole(moves, some_moves, harder, steps - 1) }
}
