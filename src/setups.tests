import ./guide { details_with }

test "a setup is hidden by the first earlier one whose equipment it all needs" {
  details = details_with("Row", [:high_bar], [[:rings, :bench], [:rings], [:rope, :rings, :bench]])
  expect [0, 1, 2, 3].map(at => hidden_by(details, at)) == [none, none, none, some(1)]
  expect not are_all_usable(details)
  expect are_all_usable(details_with("Row", [:high_bar], [[:rings, :bench], [:rings], []]))
  expect not are_all_usable(details_with("Squat", [], [[each(Equipment.rings, :bench)]]))
}
