// A family's name has to be readable wherever the map shows it.
import test_tabs { BoundingBox, BrowserTab, css }
import server/scenarios
import ./coaching
import ./crew { new_coach }
import ./linking
import ./main { play }
import ./moves

with scenarios, test_tabs

test "the starter guide's borrowed moves name their families whole on a phone" {
  set_time_limit(2m)
  play(() => {
    coach = new_coach()
    coach.send(Server.coaching.load_starter_guide())
    ids = Map.of(coach.send(Server.moves.list()), move => (move.name, move.id))
    coach.send(Server.linking.link(ids["Crow stand"], ids["Dip"]))

    tab = coach.open_tab("/moves")
    for width in [360, 390] {
      tab.resize(width, 800)
      tab.visit("/moves?family=push")
      expect_readable(tab, "Crow stand", "Balance")
      tab.visit("/moves?family=balance")
      expect_readable(tab, "Plank", "Core")
      expect_readable(tab, "Push-up", "Push")
      tab.visit("/moves?family=pull")
      expect_readable(tab, "Straight bar dip", "Push")
    }
  })
}

// In pixels. Two lines of any text that can be read are taller than this.
const tallest_line = 23.0

// The family's name is on one line, uncut, inside the move's box and clear of all else in there.
fn expect_readable(tab: BrowserTab, move_name: Str, family_name: Str) {
  node = ".node:has([aria-label='I can do {move_name}'])"
  word = tab.bounding_box(css("{node} small", text: family_name))
  expect word.height <= tallest_line
  expect not tab.overflows_horizontally(css("{node} :is(small, :has(small))"))
  expect is_inside_border(word, tab.bounding_box(css(node)))
  for other in tab.bounding_boxes(css("{node} :is(a, label, button)")) {
    expect not word.overlaps(other)
  }
}

fn is_inside_border(inner: BoundingBox, outer: BoundingBox) -> Bool {
  right = outer.x + outer.width - inner.x - inner.width
  bottom = outer.y + outer.height - inner.y - inner.height
  [inner.x - outer.x, inner.y - outer.y, right, bottom].all(margin => margin >= 2.0)
}
