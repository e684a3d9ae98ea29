// Following the links between moves.
import ./guide { Guide }

pub fn lead_ups_of(guide: Guide, id: Str) -> List<Text> {
  // The search and its claims both call this, so only this claim would notice a mistake in it.
  claim if guide.get(id) is some(move) { result == move.lead_ups } else { result.is_empty() }

  guide.get(id)?.lead_ups else []
}

// The moves that `id` is a direct lead-up for.
pub fn next_after(guide: Guide, id: Str) -> List<Text> {
  guide.keys().filter(harder => lead_ups_of(guide, harder).has(id))
}

// Whether a chain of exactly `steps` links leads from `easier` up to `harder`.
pub spec fn leads_up_in(guide: Guide, easier: Text, harder: Text, steps: Int) -> Bool {
  if steps <= 0 { return easier == harder }
  any between: Text {
    leads_up_in(guide, between, harder, steps - 1) and lead_ups_of(guide, between).has(easier)
  }
}

// The direct lead-ups of all these moves, each once.
pub fn one_step_back(guide: Guide, ids: [Text]) -> List<Text> {
  claim every easier: Text {
    result.has(easier) == (any id in ids { lead_ups_of(guide, id).has(easier) })
  }

  with_repeats = ids.flat_map(id => lead_ups_of(guide, id))
  var found = List<Text>()
  for at, easier in with_repeats {
    invariant every id: Text { found.has(id) == with_repeats[..at].has(id) }

    if not found.has(easier) { found.push(easier) }
  }

  found
}

// Every move that leads up to `id`, directly or through others.
pub fn all_easier_than(guide: Guide, id: Str) -> Set<Text> {
  var found = Set<Text>(), waiting = lead_ups_of(guide, id)
  while waiting.pop() is some(easier) {
    if found.add(easier) { waiting += lead_ups_of(guide, easier) }
  }

  found
}

// A move with no lead-ups is at level 1, and any other is one above its highest lead-up. A move has
// no level if its lead-ups, or theirs, go round in a circle or name a move that isn't in the guide.
pub fn levels(guide: Guide) -> Map<Text, Int> {
  var placed = Map<Text, Int>()
  for level in 1..=guide.size {
    next = guide.keys().filter(id => {
      not placed.has(id) and lead_ups_of(guide, id).all(easier => placed.has(easier))
    })

    if next.is_empty() { break }
    for id in next { placed[id] = level }
  }

  placed
}

// Whether a beginner could work her way up to every move.
pub fn are_all_reachable(guide: Guide) -> Bool { levels(guide).size == guide.size }
