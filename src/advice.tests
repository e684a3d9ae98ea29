import ./visit { sample_move, sample_visit }

test "the nearest easier move is the fewest links back, and ties are all returned" {
  ticks: List<Text> = ["push-up", "dip", "pull-up"]
  expect nearest_easier(sample_visit(ticks, [:high_bar]), "muscle-up")
    == Nearest { ids: ["pull-up"], steps: 1 }
  expect nearest_easier(sample_visit(ticks, []), "muscle-up")
    == Nearest { ids: ["push-up"], steps: 2 }
  expect nearest_easier(sample_visit(ticks, [:high_bar, :parallel_bars]), "muscle-up")
    == Nearest { ids: ["dip", "pull-up"], steps: 1 }
}

test "an easier move that she isn't ready for is passed over" {
  expect nearest_easier(sample_visit([], [:parallel_bars]), "muscle-up")
    == Nearest { ids: ["push-up"], steps: 2 }
}

test "nothing is offered if the park suits no easier move" {
  expect nearest_easier(sample_visit(["hang", "row"], [:rings]), each("pull-up", "hang", "gone"))
    is none
}

test "a guide with very many paths through it is searched quickly" {
  var tangle: Guide = Map.of([sample_move("0a", []), sample_move("0b", [:rope])], row => row)
  for level in 1..=200 {
    for side in ["a", "b"] {
      (id, harder) = sample_move("{level}{side}", [:rope], after: ["{level - 1}a", "{level - 1}b"])
      tangle[id] = harder
    }
  }

  nearest = nearest_easier(Visit { guide: tangle, ticks: Set(), equipment: [] }, "200a")
  expect nearest == Nearest { ids: ["0a"], steps: 200 }
}
