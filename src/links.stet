// Following the links between moves.
import ./chains { is_link, leads_up }
import ./guide { Guide }

pub fn lead_ups_of(guide: Guide, id: Str) -> List<Text> {
  // The search and its claims both call this, so only this claim would notice a mistake in it.
  claim if guide.get(id) is some(move) { result == move.lead_ups } else { result.is_empty() }

  guide.get(id)?.lead_ups else []
}

// The moves that `id` is a direct lead-up for.
pub fn next_after(guide: Guide, id: Str) -> List<Text> {
  guide.keys().filter(harder => lead_ups_of(guide, harder).has(id))
}

// The direct lead-ups of all these moves, each once.
pub fn one_step_back(guide: Guide, ids: [Text]) -> List<Text> {
  claim every easier: Text {
    result.has(easier) == (any id in ids { lead_ups_of(guide, id).has(easier) })
  }

  with_repeats = ids.flat_map(id => lead_ups_of(guide, id))
  var found = List<Text>()
  for at, easier in with_repeats {
    invariant every id: Text { found.has(id) == with_repeats[..at].has(id) }

    if not found.has(easier) { found.push(easier) }
  }

  found
}

// Every move that leads up to `id`, directly or through others.
pub fn all_easier_than(guide: Guide, id: Str) -> Set<Text> {
  spec moves = SpecMap.of(guide)
  claim every easier: Text { result.has(easier) == leads_up(moves, easier, id) }

  prove every between: Text {
    every easier: Text {
      if is_link(moves, easier, between) and (between == id or leads_up(moves, between, id)) {
        leads_up(moves, easier, id)
      }
    }
  } by {
    chains.link_extends_chain(moves, easier, between, id)
  }

  var found = Set<Text>(), waiting = lead_ups_of(guide, id)
  while waiting.pop() is some(easier) {
    invariant every seen: Text {
      if found.has(seen) or waiting.has(seen) { leads_up(moves, seen, id) }
    }

    invariant every done: Text {
      every next: Text {
        if (done == id or found.has(done)) and is_link(moves, next, done) {
          found.has(next) or waiting.has(next)
        }
      }
    }

    if found.add(easier) { waiting += lead_ups_of(guide, easier) }
  }

  proof chains.closed_set_has_all(moves, found, id)
  found
}

// A move with no lead-ups is at level 1, and any other is one above its highest lead-up. A move has
// no level if its lead-ups, or theirs, go round in a circle or name a move that isn't in the guide.
pub fn levels(guide: Guide) -> Map<Text, Int> {
  var placed = Map<Text, Int>()
  for level in 1..=guide.size {
    next = guide.keys().filter(id => {
      not placed.has(id) and lead_ups_of(guide, id).all(easier => placed.has(easier))
    })

    if next.is_empty() { break }
    for id in next { placed[id] = level }
  }

  placed
}

// Whether a beginner could work her way up to every move.
pub fn are_all_reachable(guide: Guide) -> Bool { levels(guide).size == guide.size }
