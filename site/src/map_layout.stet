// Arranges one family's moves in rows, with the easiest at the top and each move below all that
// leads up to it.
import ../../share/family { Family }
import ../../src/outlook { ShownMove }

// `x` is in columns from the middle of the map.
pub data Spot { x: F64, row: Int }
pub data Node { move: ShownMove, spot: Spot }

// A line has a spot of its own in each row that it crosses, so it never passes behind a move.
pub data Line { easier: Text, harder: Text, is_done: Bool, spots: List<Spot> }

pub data MapLayout { nodes: List<Node>, lines: List<Line>, columns: F64, rows: Int }

// A place in a row, for a move or a passing line. `above` has the ids of the slots that it hangs
// from.
data Slot { id: Text, row: Int, width: F64, above: List<Text> }

const passing_width = 0.25

// `guide` has to list each move after its lead-ups, as the server does.
pub fn arrange(guide: [ShownMove], family: Family) -> MapLayout {
  moves = moves_for(guide, family)
  rows = rows_of(moves, nearest_on_map(guide, moves))
  slots = moves.flat_map(move => slots_for(move, rows))
  row_count = (rows.values().max() else -1) + 1

  var spots = Map<Text, Spot>(), columns = 1.0
  for row in 0..row_count {
    width = place_row(slots.filter(slot => slot.row == row), edit spots)
    columns = max(columns, width)
  }

  MapLayout {
    nodes: moves.map(move => Node { move, spot: spots[move.id] }).sorted_by(node => node.spot.row),
    lines: moves.flat_map(move => move.lead_ups.map(easier => Line {
      easier,
      harder: move.id,
      is_done: moves.any(other => other.id == easier and other.standing is :ticked),
      spots: route(easier, move.id, rows).map(id => spots[id]),
    })),
    columns,
    rows: row_count,
  }
}

// A lead-up from another family is shown too, but without its own lead-ups.
fn moves_for(guide: [ShownMove], family: Family) -> List<ShownMove> {
  lead_ups = guide.filter(move => move.family == family).flat_map(move => move.lead_ups)
  guide
    .filter(move => move.family == family or lead_ups.has(move.id))
    .map(move => if move.family == family { move } else { ShownMove { ..move, lead_ups: [] } })
}

// For each move, the nearest easier ones that the map shows. The way there may go through moves of
// other families that it doesn't.
fn nearest_on_map(guide: [ShownMove], moves: [ShownMove]) -> Map<Text, Set<Text>> {
  on_map = Set.of(moves.map(move => move.id))
  var nearest = Map<Text, Set<Text>>()
  for move in guide {
    var found = Set<Text>()
    for id in move.lead_ups {
      if on_map.has(id) { found.add(id) } else { found.extend(nearest[id].keys()) }
    }

    nearest[move.id] = found
  }

  nearest
}

fn rows_of(moves: [ShownMove], easier: Map<Text, Set<Text>>) -> Map<Text, Int> {
  var rows = Map<Text, Int>()
  for move in moves {
    rows[move.id] = easier[move.id].keys().map(id => rows[id] + 1).max() else 0
  }

  // A move with no line above it sinks to just over what it leads to, which keeps its lines short.
  for move in reverse moves.filter(first => first.lead_ups.is_empty()) {
    next_rows = moves.filter(next => easier[next.id].has(move.id)).map(next => rows[next.id])
    rows[move.id] = (next_rows.min() else 1) - 1
  }

  rows
}

// The ids of the slots that a link goes through, from the top, with both of its ends.
fn route(easier: Text, harder: Text, rows: Map<Text, Int>) -> List<Text> {
  var ids: List<Text> = [easier]
  for row in rows[easier] + 1..rows[harder] { ids.push("{easier} {harder} {row}") }
  ids.push(harder)
  ids
}

// The slots for a move, and for the lines that come down to it.
fn slots_for(move: ShownMove, rows: Map<Text, Int>) -> List<Slot> {
  var slots: List<Slot> = [Slot { id: move.id, row: rows[move.id], width: 1.0, above: [] }]
  for easier in move.lead_ups {
    ids = route(easier, move.id, rows)
    slots[0].above.push(ids[ids.size - 2])
    for i in 1..ids.size - 1 {
      slots.push(Slot {
        id: ids[i],
        row: rows[easier] + i,
        width: passing_width,
        above: [ids[i - 1]],
      })
    }
  }

  slots
}

// Centers a row, and returns its width. Its slots follow the order of what they hang from, so that
// few lines cross.
fn place_row(take row: List<Slot>, edit spots: Map<Text, Spot>) -> F64 {
  row.sort_with((a, b) => middle_of(a.above, spots) < middle_of(b.above, spots))
  width = row.sum(slot => slot.width)
  var left = -width / 2.0
  for slot in row {
    spots[slot.id] = Spot { x: left + slot.width / 2.0, row: slot.row }
    left += slot.width
  }

  width
}

// A slot that hangs from nothing goes at the end of its row.
fn middle_of(ids: [Text], spots: Map<Text, Spot>) -> F64 {
  if ids.is_empty() { return F64.infinity() }
  ids.sum(id => spots[id].x) / F64(ids.size)
}
