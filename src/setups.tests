import ./guide { details_with }

test "a setup is hidden by the first earlier one whose equipment it all needs" {
  details = details_with("Row", [:high_bar], [[:rings, :bench], [:rings], [:rope, :rings, :bench]])
  expect [0, 1, 2, 3].map(at => hidden_by(details, at)) == [none, none, none, some(1)]
  expect not are_all_usable(details)
  expect are_all_usable(details_with("Row", [:high_bar], [[:rings, :bench], [:rings], []]))
  expect not are_all_usable(details_with("Squat", [], [[each(Equipment.rings, :bench)]]))
}

test "a list of moves has her setup's note if it fits, and a move's screen has every note" {
  details = details_with("Row", [:high_bar, :bench], [[:rings, :bench], [:rope]])
  expect notes_of(show(details, [:rope], :hers_if_it_fits)) == ["-", "-", "Note 2"]
  expect notes_of(show(details, [:high_bar, :bench, :rope], :hers_if_it_fits)) == ["-", "-", "-"]
  expect notes_of(show(details, [], :hers_if_it_fits)) == ["-", "-", "-"]
  expect notes_of(show(details, [each(Equipment.rope, :wall)], :all)) == ["-", "Note 1", "Note 2"]
}

fn notes_of(shown: ShownSetups) -> List<Text> { shown.all.map(setup => setup.note else "-") }
