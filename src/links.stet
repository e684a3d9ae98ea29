// Following the links between moves.
import ./guide { Guide }

pub fn lead_ups_of(guide: Guide, id: Str) -> List<Text> { guide.get(id)?.lead_ups else [] }

// The moves that `id` is a direct lead-up for.
pub fn next_after(guide: Guide, id: Str) -> List<Text> {
  guide.keys().filter(harder => lead_ups_of(guide, harder).has(id))
}

// The direct lead-ups of all these moves, each once.
pub fn one_step_back(guide: Guide, ids: [Text]) -> List<Text> {
  var found = List<Text>()
  for easier in ids.flat_map(id => lead_ups_of(guide, id)) {
    if not found.has(easier) { found.push(easier) }
  }

  found
}

// Every move that leads up to `id`, directly or through others.
pub fn all_easier_than(guide: Guide, id: Str) -> Set<Text> {
  var found = Set<Text>(), waiting = lead_ups_of(guide, id)
  while waiting.pop() is some(easier) {
    if found.add(easier) { waiting += lead_ups_of(guide, easier) }
  }

  found
}

// A move with no lead-ups is at level 1, and any other is one above its highest lead-up. A move has
// no level if its lead-ups, or theirs, go round in a circle or name a move that isn't in the guide.
pub fn levels(guide: Guide) -> Map<Text, Int> {
  var placed = Map<Text, Int>()
  for level in 1..=guide.size {
    next = guide.keys().filter(id => {
      not placed.has(id) and lead_ups_of(guide, id).all(easier => placed.has(easier))
    })

    if next.is_empty() { break }
    for id in next { placed[id] = level }
  }

  placed
}

// Whether a beginner could work her way up to every move.
pub fn are_all_reachable(guide: Guide) -> Bool { levels(guide).size == guide.size }
