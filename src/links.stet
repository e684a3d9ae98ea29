// Following the links between moves.
import ./chains { depth, is_link, is_ranked, is_sound, leads_up }
import ./guide { Guide }

pub fn lead_ups_of(guide: Guide, id: Str) -> List<Text> {
  // `one_step_back` and its claim both call this, so they wouldn't notice a mistake in it.
  claim if guide.get(id) is some(move) { result == move.lead_ups } else { result.is_empty() }

  guide.get(id)?.lead_ups else []
}

// The moves that `id` is a direct lead-up for.
pub fn next_after(guide: Guide, id: Str) -> List<Text> {
  guide.keys().filter(harder => lead_ups_of(guide, harder).has(id))
}

// The direct lead-ups of all these moves, each once.
pub fn one_step_back(guide: Guide, ids: [Text]) -> List<Text> {
  claim every easier: Text {
    result.has(easier) == (any id in ids { lead_ups_of(guide, id).has(easier) })
  }

  with_repeats = ids.flat_map(id => lead_ups_of(guide, id))
  var found = List<Text>()
  for at, easier in with_repeats {
    invariant every id: Text { found.has(id) == with_repeats[..at].has(id) }

    if not found.has(easier) { found.push(easier) }
  }

  found
}

// Every move that leads up to `id`, directly or through others.
pub fn all_easier_than(guide: Guide, id: Str) -> Set<Text> {
  spec moves = SpecMap.of(guide)
  claim every easier: Text { result.has(easier) == leads_up(moves, easier, id) }

  prove every between: Text {
    every easier: Text {
      if is_link(moves, easier, between) and (between == id or leads_up(moves, between, id)) {
        leads_up(moves, easier, id)
      }
    }
  } by {
    chains.link_extends_chain(moves, easier, between, id)
  }

  var found = Set<Text>(), waiting = lead_ups_of(guide, id)
  while waiting.pop() is some(easier) {
    invariant every seen: Text {
      if found.has(seen) or waiting.has(seen) { leads_up(moves, seen, id) }
    }

    invariant every done: Text {
      every next: Text {
        if (done == id or found.has(done)) and is_link(moves, next, done) {
          found.has(next) or waiting.has(next)
        }
      }
    }

    if found.add(easier) { waiting += lead_ups_of(guide, easier) }
  }

  proof chains.closed_set_has_all(moves, found, id)
  found
}

// A move with no lead-ups is at level 1, and any other is one above its highest lead-up. A move has
// no level if its lead-ups, or theirs, go round in a circle or name a move that isn't in the guide.
pub fn levels(guide: Guide) -> Map<Text, Int> {
  spec moves = SpecMap.of(guide)
  claim is_ranked(moves, result)
  claim if is_sound(moves) {
    every id, _ in guide { result.has(id) }
  }

  prove every id: Text {
    if is_sound(moves) and moves.has(id) { depth(moves, id) < guide.size }
  } by {
    chains.depth_is_limited(moves, id)
  }

  prove every harder: Text {
    every easier: Text {
      if is_sound(moves) and is_link(moves, easier, harder) {
        moves.has(easier) and depth(moves, easier) < depth(moves, harder)
      }
    }
  } by {
    chains.link_goes_deeper(moves, easier, harder)
  }

  var placed = Map<Text, Int>()
  for level in 1..=guide.size {
    invariant is_ranked(moves, placed) and every _, lower in placed { lower < level }
    invariant every id, _ in guide {
      if is_sound(moves) and depth(moves, id) < level - 1 { placed.has(id) }
    }

    next = next_to_place(guide, placed)
    if next.is_empty() {
      prove every id, _ in guide {
        if is_sound(moves) { placed.has(id) }
      } by {
        chains.none_is_left_out(moves, placed, id)
      }

      break
    }

    place(edit placed, next, level)
  }

  placed
}

fn next_to_place(guide: Guide, placed: Map<Text, Int>) -> List<Text> {
  claim every id: Text {
    result.has(id) == chains.is_next(SpecMap.of(guide), placed, id)
  }

  guide.keys().filter(id => {
    not placed.has(id) and lead_ups_of(guide, id).all(easier => placed.has(easier))
  })
}

fn place(edit placed: Map<Text, Int>, ids: [Text], level: Int) {
  claim every id: Text {
    placed.get(id) == if ids.has(id) { some(level) } else { (old placed).get(id) }
  }

  for id in ids { placed[id] = level }
}

// Whether a beginner could work her way up to every move.
pub fn are_all_reachable(guide: Guide) -> Bool {
  claim result == is_sound(SpecMap.of(guide))

  placed = levels(guide)
  proof {
    pigeonhole(placed.keys(), id => id, guide.keys())
    if placed.size == guide.size { chains.ranked_guide_is_sound(SpecMap.of(guide), placed) }
    if is_sound(SpecMap.of(guide)) { pigeonhole(guide.keys(), id => id, placed.keys()) }
  }

  placed.size == guide.size
}
