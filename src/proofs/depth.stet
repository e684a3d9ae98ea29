// In a sound guide, each link leads to a move that has more moves below it. That limits how long a
// chain can be.
part of chains

// How many moves lead up to this one.
pub spec fn depth(moves: Moves, id: Text) -> Int {
  opaque

  claim result >= 0

  moves.keys().count(easier => leads_up(moves, easier, id))
}

pub proof fn depth_is_limited(moves: Moves, id: Text) {
  claim if is_sound(moves) and moves.has(id) { depth(moves, id) < moves.size() }
}

pub proof fn link_goes_deeper(moves: Moves, easier: Text, harder: Text) {
  claim if is_sound(moves) and is_link(moves, easier, harder) {
    moves.has(easier) and depth(moves, easier) < depth(moves, harder)
  }

  if not (is_sound(moves) and is_link(moves, easier, harder)) { return }
  chain_extends_link(moves, easier, easier, harder)
}

// A chain that's longer than the guide would have to go round in a circle.
pub proof fn chain_is_short(moves: Moves, easier: Text, harder: Text) {
  claim if is_sound(moves) and leads_up(moves, easier, harder) {
    any steps in 1..=moves.size() { leads_up_in(moves, easier, harder, steps) }
  }

  if not is_sound(moves) { return }
  prove every length: Length {
    if leads_up_in(moves, easier, harder, length.steps) { length.steps <= moves.size() }
  } by {
    chain_goes_deeper(moves, harder, length.steps)
  }
}

proof fn chain_goes_deeper(moves: Moves, harder: Text, steps: Int) {
  require is_sound(moves)
  claim every easier: Text {
    if leads_up_in(moves, easier, harder, steps) {
      depth(moves, easier) + steps <= depth(moves, harder)
    }
  }

  if steps <= 0 { return }
  chain_goes_deeper(moves, harder, steps - 1)
  prove every easier: Text {
    every between: Text {
      if is_link(moves, easier, between) { depth(moves, easier) < depth(moves, between) }
    }
  } by {
    link_goes_deeper(moves, easier, between)
  }
}

// Each move that has a level is above its lead-ups, which have levels too.
pub spec fn is_ranked(moves: Moves, levels: Map<Text, Int>) -> Bool {
  every harder, level in levels {
    moves.has(harder) and every easier: Text {
      if is_link(moves, easier, harder) { levels.get(easier) is some(lower) and lower < level }
    }
  }
}

pub proof fn ranked_guide_is_sound(moves: Moves, levels: Map<Text, Int>) {
  require is_ranked(moves, levels),
    every id: Text {
      if moves.has(id) { levels.has(id) }
    }

  claim is_sound(moves)

  prove every id: Text {
    every length: Length {
      length.steps < 1 or not leads_up_in(moves, id, id, length.steps)
    }
  } by {
    chain_climbs_levels(moves, levels, id, length.steps)
  }
}

proof fn chain_climbs_levels(moves: Moves, levels: Map<Text, Int>, harder: Text, steps: Int) {
  require is_ranked(moves, levels),
    every id: Text {
      if moves.has(id) { levels.has(id) }
    }

  claim every easier: Text {
    if steps >= 1 and leads_up_in(moves, easier, harder, steps) {
      levels.get(easier) is some(lower) and levels.get(harder) is some(higher) and lower < higher
    }
  }

  if steps >= 1 { chain_climbs_levels(moves, levels, harder, steps - 1) }
}

// The move has no level yet, but all its lead-ups have.
pub spec fn is_next(moves: Moves, levels: Map<Text, Int>, id: Text) -> Bool {
  moves.get(id) is some(move)
    and not levels.has(id)
    and every easier in move.lead_ups { levels.has(easier) }
}

pub proof fn none_is_left_out(moves: Moves, levels: Map<Text, Int>, id: Text) {
  require is_sound(moves), moves.has(id), every other: Text { not is_next(moves, levels, other) }
  decreases depth(moves, id)
  claim levels.has(id)

  prove every easier in moves[id].lead_ups { levels.has(easier) } by {
    link_goes_deeper(moves, easier, id)
    none_is_left_out(moves, levels, easier)
  }
}
