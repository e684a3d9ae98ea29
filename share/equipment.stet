// What a move may need and a park may have. There's one list for both, so that they always call a
// thing by the same name.
pub table Equipment | label: Str      | hint: Str {
  high_bar          | "High bar"      | "You can hang with straight legs"
  low_bar           | "Low bar"       | "Waist to chest high"
  parallel_bars     | "Parallel bars" | "High enough for dips"
  parallettes       | "Parallettes"   | "A pair of bars near the ground"
  wall_bars         | "Wall bars"     | "An upright ladder"
  monkey_bars       | "Monkey bars"   | "A ladder overhead"
  rings             | "Rings"         | "A pair that stays in the park"
  bench             | "Bench"         | "Flat, and about knee high"
  sit_up_bench      | "Sit-up bench"  | "Sloped, with a foot hold"
  pole              | "Pole"          | "Upright, with room around it"
  wall              | "Wall"          | "Smooth, and safe to kick up to"
  rope              | "Rope"          | "Hung for climbing"
}

// Returns each of these once, in the order in which the app always lists them.
pub fn in_order(items: [Equipment]) -> List<Equipment> {
  Equipment.all.filter(item => items.has(item))
}
