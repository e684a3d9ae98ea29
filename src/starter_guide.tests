test "each starter move is listed after its lead-ups" {
  for at, starter in starter_moves {
    for easier in starter.after { expect starter_moves[..at].any(move => move.name == easier) }
  }
}

test "just these starter moves have other setups, each of one item" {
  hanging: List<List<Equipment>> = [[:monkey_bars], [:rings]]
  leaning: List<List<Equipment>> = [[:low_bar], [:parallel_bars]]
  for starter in starter_moves {
    wanted: List<List<Equipment>> = match starter.name {
      "Dead hang" | "Scapular pull" | "Negative pull-up" | "Pull-up" | "Hanging knee raise" =>
        hanging
      "Incline row" | "Incline push-up" => leaning
      "Australian row" | "Straight bar dip" | "Tuck sit" | "L-sit" => [[:parallel_bars]]
      "Wall handstand" | "Bulgarian split squat" => [[:wall_bars]]
      else => []
    }

    expect starter.other_setups.map(setup => setup.needs) == wanted
  }

  expect starter_moves.count(starter => not starter.other_setups.is_empty()) == 13
}

// The note of the starter move's setup on this item.
pub fn starter_note(name: Str, item: Equipment) -> Text {
  starter = starter_moves.first_where(move => move.name == name) else panic("no such move")
  starter.other_setups.first_where(setup => setup.needs == [item])?.note else panic("no such setup")
}
