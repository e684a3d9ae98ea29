const squat = Option { value: "1", label: "Squat" }
const unseen = Option { value: "2", label: "\u{ad}" }

test "a field's text is nothing, a whole name or other text" {
  expect reading([squat], each("", " ", "\u{a0}", "\u{ad}")) is :nothing
  expect reading([squat], each("Squat", " SQUAT ")) == :whole_name(squat)
  expect reading([squat], each("Squ", "Squats")) is :other_text
}

test "an old move with an invisible name can be typed, but white space doesn't name it" {
  expect reading([squat, unseen], "\u{ad}") == :whole_name(unseen)
  expect reading([squat, unseen], each("", " ")) is :nothing
}
