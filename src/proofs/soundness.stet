// Which changes keep a guide sound.
part of chains

// Only the move `id` is added, edited or removed. If it's gone, nothing needed it. Any lead-up that
// it gains is in the guide, and isn't that move or one that's harder.
pub spec fn is_safe_edit(before: Moves, after: Moves, id: Text) -> Bool {
  every other: Text {
    (other == id or identical(after.get(other), before.get(other)))
      and (after.has(id) or not is_link(before, id, other))
      and if is_link(after, other, id) and not is_link(before, other, id) {
        before.has(other) and not is_at_or_above(before, other, id)
      }
  }
}

spec fn is_at_or_above(moves: Moves, move: Text, base: Text) -> Bool {
  move == base or leads_up(moves, base, move)
}

pub proof fn safe_edit_is_sound(before: Moves, after: Moves, id: Text) {
  require is_safe_edit(before, after, id)
  claim if is_sound(before) { is_sound(after) }

  if not is_sound(before) { return }
  prove every move: Text {
    every length: Length {
      length.steps < 1 or not leads_up_in(after, move, move, length.steps)
    }
  } by {
    new_chain_crosses_edit(before, after, id, move, length.steps)
  }
}

// A chain that's new starts below the edited move and ends at or above it, so it's no circle.
proof fn new_chain_crosses_edit(before: Moves, after: Moves, id: Text, harder: Text, steps: Int) {
  require is_safe_edit(before, after, id)
  claim every easier: Text {
    if leads_up_in(after, easier, harder, steps) {
      if is_at_or_above(before, easier, id) {
        is_at_or_above(before, harder, id) and leads_up_in(before, easier, harder, steps)
      } else {
        is_at_or_above(before, harder, id) or leads_up_in(before, easier, harder, steps)
      }
    }
  }

  if steps <= 0 { return }
  new_chain_crosses_edit(before, after, id, harder, steps - 1)
  prove every easier: Text {
    every between: Text {
      if is_link(before, easier, between) and is_at_or_above(before, easier, id) {
        leads_up(before, id, between)
      }
    }
  } by {
    chain_extends_link(before, id, easier, between)
  }
}

pub proof fn new_move_is_sound(before: Moves, after: Moves, id: Text) {
  require not before.has(id), after.has(id)
  require every other: Text {
    other == id or identical(after.get(other), before.get(other))
  }

  require every easier: Text {
    if is_link(after, easier, id) { before.has(easier) }
  }

  claim if is_sound(before) { is_sound(after) }

  if not is_sound(before) { return }

  safe_edit_is_sound(before, after, id)
}

pub proof fn copy_is_as_sound(moves: Moves, copied: Moves) {
  claim if are_alike(moves, copied) { is_sound(moves) == is_sound(copied) }

  if not are_alike(moves, copied) { return }
  prove every id: Text { leads_up(moves, id, id) == leads_up(copied, id, id) } by {
    copy_leads_up_alike(moves, copied, id, id)
  }
}
