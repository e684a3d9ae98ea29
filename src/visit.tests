import ./guide { Move, details_of }

pub fn sample_move(name: Str, needs: [Equipment], after: List<Text> = []) -> (Text, Move) {
  (name, Move { details: details_of(name, needs), lead_ups: after })
}

const sample: Guide = Map.of(
  [
    sample_move("push-up", []),
    sample_move("hang", [:high_bar]),
    sample_move("row", [:low_bar]),
    sample_move("pull-up", [:high_bar], after: ["hang", "row"]),
    sample_move("dip", [:parallel_bars], after: ["push-up"]),
    sample_move("raised row", [:low_bar, :bench], after: ["row"]),
    sample_move("muscle-up", [:rings], after: ["dip", "pull-up"]),
  ],
  row => row,
)

pub fn sample_visit(ticks: List<Text>, equipment: List<Equipment>) -> Visit {
  Visit { guide: sample, ticks: Set.of(ticks), equipment }
}

test "a beginner is offered the first moves that the park allows" {
  expect sample_visit([], []).ready_to_try() == ["push-up"]
  expect sample_visit([], [:high_bar, :rings]).ready_to_try() == ["push-up", "hang"]
}

test "a new move takes all of its lead-ups and all of its equipment" {
  expect sample_visit(["hang"], [:high_bar]).standing("pull-up") is :lacks_lead_ups
  expect sample_visit(["hang", "row"], [:high_bar]).standing("pull-up") is :ready
  expect sample_visit(["row"], [:low_bar]).standing("raised row") is :lacks_equipment
  expect sample_visit(["row"], [:bench, :low_bar]).standing("raised row") is :ready
}

test "only direct lead-ups count" {
  expect sample_visit(["dip", "pull-up"], [:rings]).ready_to_try() == ["push-up", "muscle-up"]
}
