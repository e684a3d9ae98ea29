// The guide is the crew's moves, and the links between them.
import ../share/equipment { Equipment }
import ../share/family { Family }
import ./names { Name }

// A form shows the message that follows each `where`.
pub type Goal = Text
  where not it.is_blank() and it.char_count() <= 100, "Enter a goal of up to 100 characters."

pub type Instructions = Text
  where it.char_count() <= 2_000, "Keep the instructions to 2,000 characters."

// Other equipment that a move can be done on. `note` says what to do differently. When two coaches
// edit a move at once, their forms match its setups by `id`.
pub data OtherSetup { key id: Int, needs: List<Equipment>, note: Text }

// What a coach writes about a move. `goal` says when it's fair to tick it.
pub data MoveDetails {
  name: Name,
  family: Family,
  goal: Goal,
  instructions: Instructions,
  needs: List<Equipment>,  // This is its main setup.
  other_setups: List<OtherSetup> = [],
}

// `lead_ups` has the ids of the moves that lead directly up to this one.
pub data Move { details: MoveDetails, lead_ups: List<Text> = [] }

pub type Guide = Map<Text, Move>  // by id
