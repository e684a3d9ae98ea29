import ./guide { guide_of }

// The muscle-up is one link from the dip, but two from the hang.
const sample =
  guide_of([("muscle-up", ["dip", "pull-up"]), ("pull-up", ["hang"]), ("hang", []), ("dip", [])])

test "a move is one level above its highest lead-up" {
  found = levels(sample)
  expect sample.keys().map(id => found.get(id) else 0) == [3, 2, 1, 1]
}

test "links are followed one step up, or all the way down" {
  expect next_after(sample, "hang") == ["pull-up"]
  expect all_easier_than(sample, "muscle-up") == Set<Text>.of(["dip", "pull-up", "hang"])
  expect all_easier_than(sample, "hang").size == 0
}

test "a circle or a missing lead-up puts a move out of reach" {
  expect are_all_reachable(sample) and are_all_reachable(guide_of([]))
  expect not are_all_reachable(guide_of([("a", ["a"])]))
  expect not are_all_reachable(guide_of([("a", ["b"]), ("b", ["c"]), ("c", ["a"]), ("d", [])]))
  expect not are_all_reachable(guide_of([("a", ["gone"])]))
}
