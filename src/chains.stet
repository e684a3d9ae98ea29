// What claims mean by a chain of links, and by a sound guide. None of this runs.
part proofs/chains
part proofs/depth
part proofs/soundness

import ./guide { Move }

// The moves by id, whether they're the saved rows or a Guide that was copied from them.
pub type Moves = SpecMap<Text, Move>

pub spec fn is_link(moves: Moves, easier: Text, harder: Text) -> Bool {
  moves.get(harder) is some(move) and move.lead_ups.has(easier)
}

// Whether a chain of exactly `steps` links leads from `easier` up to `harder`.
pub spec fn leads_up_in(moves: Moves, easier: Text, harder: Text, steps: Int) -> Bool {
  if steps <= 0 { return easier == harder }
  any between: Text {
    leads_up_in(moves, between, harder, steps - 1) and is_link(moves, easier, between)
  }
}

// Unlike a plain Int, this has no limit.
pub spec data Length { steps: Int }

pub spec fn leads_up(moves: Moves, easier: Text, harder: Text) -> Bool {
  any length: Length {
    length.steps >= 1 and leads_up_in(moves, easier, harder, length.steps)
  }
}

// Every lead-up is a move in the guide, and no move leads up to itself, however long the way round.
pub spec fn is_sound(moves: Moves) -> Bool {
  opaque
  every easier: Text {
    not leads_up(moves, easier, easier) and every harder: Text {
      if is_link(moves, easier, harder) { moves.has(easier) }
    }
  }
}
