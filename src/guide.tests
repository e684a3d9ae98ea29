pub fn details_of(name: Str, needs: [Equipment] = [], family: Family = :pull) -> MoveDetails {
  MoveDetails { name, family, goal: "5 reps", instructions: "", needs }
}

pub fn move_named(name: Str) -> Move { Move { details: details_of(name) } }
