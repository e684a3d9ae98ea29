import ./guide { Move, details_of }

fn move(name: Str, needs: [Equipment], after: List<Text> = []) -> (Text, Move) {
  (name, Move { details: details_of(name, needs), lead_ups: after })
}

const sample: Guide = Map.of(
  [
    move("push-up", []),
    move("hang", [:high_bar]),
    move("row", [:low_bar]),
    move("pull-up", [:high_bar], after: ["hang", "row"]),
    move("dip", [:parallel_bars], after: ["push-up"]),
    move("raised row", [:low_bar, :bench], after: ["row"]),
    move("muscle-up", [:rings], after: ["dip", "pull-up"]),
  ],
  row => row,
)

fn visit(ticks: List<Text>, equipment: List<Equipment>) -> Visit {
  Visit { guide: sample, ticks: Set.of(ticks), equipment }
}

test "a beginner is offered the first moves that the park allows" {
  expect visit([], []).ready_to_try() == ["push-up"]
  expect visit([], [:high_bar, :rings]).ready_to_try() == ["push-up", "hang"]
}

test "a new move takes all of its lead-ups and all of its equipment" {
  expect visit(["hang"], [:high_bar]).standing("pull-up") is :lacks_lead_ups
  expect visit(["hang", "row"], [:high_bar]).standing("pull-up") is :ready
  expect visit(["row"], [:low_bar]).standing("raised row") is :lacks_equipment
  expect visit(["row"], [:bench, :low_bar]).standing("raised row") is :ready
}

test "only direct lead-ups count" {
  expect visit(["dip", "pull-up"], [:rings]).ready_to_try() == ["push-up", "muscle-up"]
}

test "the nearest easier move is the fewest links back, and ties are all returned" {
  ticks: List<Text> = ["push-up", "dip", "pull-up"]
  expect visit(ticks, [:high_bar]).nearest_easier("muscle-up")
    == Nearest { ids: ["pull-up"], steps: 1 }
  expect visit(ticks, []).nearest_easier("muscle-up") == Nearest { ids: ["push-up"], steps: 2 }
  expect visit(ticks, [:high_bar, :parallel_bars]).nearest_easier("muscle-up")
    == Nearest { ids: ["dip", "pull-up"], steps: 1 }
}

test "an easier move that she isn't ready for is passed over" {
  expect visit([], [:parallel_bars]).nearest_easier("muscle-up")
    == Nearest { ids: ["push-up"], steps: 2 }
}

test "nothing is offered if the park suits no easier move" {
  expect visit(["hang", "row"], [:rings]).nearest_easier(each("pull-up", "hang", "gone")) is none
}

test "a guide with very many paths through it is searched quickly" {
  var tangle: Guide = Map.of([move("0a", []), move("0b", [:rope])], row => row)
  for level in 1..=200 {
    for side in ["a", "b"] {
      (id, harder) = move("{level}{side}", [:rope], after: ["{level - 1}a", "{level - 1}b"])
      tangle[id] = harder
    }
  }

  nearest = Visit { guide: tangle, ticks: Set(), equipment: [] }.nearest_easier("200a")
  expect nearest == Nearest { ids: ["0a"], steps: 200 }
}
