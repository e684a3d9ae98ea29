import ../../share/shown_setups { ShownSetup, ShownSetups }

fn shown(id: Str, after: List<Text> = [], family: Family = :pull) -> ShownMove {
  ShownMove {
    id,
    name: id,
    family,
    goal: "",
    setups: ShownSetups {
      all: [ShownSetup { needs: [], note: none }],
      her_position: 0,
      missing: [],
    },
    lead_ups: after,
    level: 1,
    standing: :lacks_lead_ups,
    is_favorite: false,
  }
}

test "a lead-up from another family sits just above the move that needs it" {
  layout = arrange(
    [
      shown("hang"),
      shown("push-up", family: :push),
      shown("dip", after: ["push-up"], family: :push),
      shown("pull-up", after: ["hang"]),
      shown("muscle-up", after: ["dip", "pull-up"]),
    ],
    :pull,
  )

  expect layout.nodes.map(node => node.move.id) == ["hang", "dip", "pull-up", "muscle-up"]
  expect layout.nodes.map(node => (node.spot.row, node.spot.x))
    == [(0, 0.0), (1, 0.5), (1, -0.5), (2, 0.0)]
  expect layout.rows == 3 and layout.columns == 2.0 and layout.lines.size == 3
}

test "a chain that goes through another family still runs down the map" {
  layout = arrange(
    [
      shown("hang"),
      shown("negative", after: ["hang"]),
      shown("pull-up", after: ["negative"]),
      shown("lever", after: ["pull-up"], family: :core),
      shown("lever row", after: ["lever"]),
    ],
    :pull,
  )

  expect layout.nodes.map(node => node.move.id)
    == ["hang", "negative", "pull-up", "lever", "lever row"]
  expect layout.rows == 5
}

expect arrange([shown("hang")], :legs).rows == 0

// Each move is drawn as which of the three before it lead up to it, and whether it's a pull.
type DrawnMove = ([Bool; 3], Bool)

fn guide_from(drawn: [DrawnMove]) -> List<ShownMove> {
  var guide = List<ShownMove>()
  for at, (is_linked, is_pull) in drawn {
    after = [1, 2, 3].filter(back => back <= at and is_linked[back - 1]).map(back => "{at - back}")
    guide.push(shown("{at}", after: after, family: if is_pull { :pull } else { :push }))
  }

  guide
}

test "every link goes down between its two moves, and nothing overlaps a move" (
  drawn: List<DrawnMove>,
) {
  guide = guide_from(drawn)
  layout = arrange(guide, :pull)
  spots = Map.of(layout.nodes, node => (node.move.id, node.spot))
  var taken = spots.values()
  expect layout.lines.size
    == guide.filter(move => move.family is :pull).sum(move => move.lead_ups.size)
  for line in layout.lines {
    expect line.spots.first() == spots[line.easier] and line.spots.last() == spots[line.harder]
    for i in 1..line.spots.size { expect line.spots[i].row == line.spots[i - 1].row + 1 }
    taken.extend(line.spots[1..line.spots.size - 1])
  }

  for _, spot in spots {
    expect taken.count(other => other.row == spot.row and (other.x - spot.x).abs() < 0.6) == 1
    expect spots.count((_, other) => other.row == spot.row and (other.x - spot.x).abs() < 1.0) == 1
    expect spot.x.abs() + 0.5 <= layout.columns / 2.0 and 0 <= spot.row < layout.rows
  }
}

test "a move is below all that leads up to it, through any family, and no row is empty" (
  drawn: List<DrawnMove>,
) {
  guide = guide_from(drawn)
  layout = arrange(guide, :pull)
  rows = Map.of(layout.nodes, node => (node.move.id, node.spot.row))
  expect Set.of(rows.values()).size == layout.rows

  var all_easier = Map<Text, Set<Text>>()
  for move in guide {
    all_easier[move.id] =
      Set.of(move.lead_ups + move.lead_ups.flat_map(id => all_easier[id].keys()))
  }

  for harder, row in rows {
    for easier in all_easier[harder] {
      if rows.get(easier) is some(easier_row) { expect easier_row < row }
    }
  }
}
