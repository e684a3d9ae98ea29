test "each starter move is listed after its lead-ups" {
  for at, starter in starter_moves {
    for easier in starter.after { expect starter_moves[..at].any(move => move.name == easier) }
  }
}
