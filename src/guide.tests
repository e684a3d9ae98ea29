pub fn details_of(name: Str, needs: [Equipment] = [], family: Family = :pull) -> MoveDetails {
  MoveDetails { name, family, goal: "5 reps", instructions: "", needs }
}

// Each other setup's note is "Note 1" and so on.
pub fn details_with(name: Str, needs: [Equipment], others: [List<Equipment>]) -> MoveDetails {
  other_setups = List.filled_by(others.size, at => {
    OtherSetup { id: at, needs: others[at], note: "Note {at + 1}" }
  })

  MoveDetails { ..details_of(name, needs), other_setups }
}

pub fn move_named(name: Str, after: List<Text> = []) -> Move {
  Move { details: details_of(name), lead_ups: after }
}

// Each row has a move's name, which is also its id, and its lead-ups.
pub fn guide_of(rows: List<(Text, List<Text>)>) -> Guide {
  Map.of(rows, ((name, lead_ups)) => (name, move_named(name, after: lead_ups)))
}
