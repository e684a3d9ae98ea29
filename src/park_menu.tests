// "Change park" shows each name whole, since two may differ only at the end.
import random
import test_tabs { BrowserTab, css }
import server/scenarios
import ./account { joined }
import ./crew { is_inside_border, new_park, phone_of }
import ./main { play }
import ./training

with scenarios, test_tabs

// Adds these parks, chooses the first, and opens Today.
fn today_with(names: [Text], has_touch_screen: Bool) -> BrowserTab {
  olha = joined("olha")
  ids = names.map(name => new_park(olha, name, []))
  olha.send(Server.training.choose_park(ids[0]))
  tab = phone_of(olha, has_touch_screen)
  tab.visit("/")
  tab
}

fn expect_whole_names(tab: BrowserTab, names: [Text], width: Int) {
  tab.resize(width, 900)
  tab.click("Change park")
  expect tab.texts(css("[role=menuitemradio]")).sorted() == names.sorted()
  expect not tab.overflows_horizontally(css("html, [role=menu], [role=menu] *"))
  menu = tab.bounding_box(css("[role=menu]"))
  expect menu.x >= 0.0 and menu.x + menu.width <= F64(width)
  rows = tab.bounding_boxes(css("[role=menuitemradio]"))
  for at, row in rows {
    expect is_inside_border(row, menu) and not rows[..at].any(other => other.overlaps(row))

    // No more than one character fits in six pixels, and a line is over 18 high.
    letters = tab.texts(css("[role=menuitemradio]"))[at].char_count()
    expect row.height >= 18.0 * (F64(letters) * 6.0 / row.width).ceil()
  }

  tab.press("escape")
}

test "parks whose long names differ only at the end can be told apart on a phone" {
  set_time_limit(2m)
  play(() => {
    names: List<Text> = [
      "Голосіївський парк імені Максима Рильського, біля озера",
      "Голосіївський парк імені Максима Рильського, біля метро",
      "Щ".repeat(60),
    ]
    expect_whole_names(today_with(names, true), names, 360)
  })
}

test "any park's name is whole in the menu, wherever its button is, from 360 pixels up" {
  set_time_limit(3m)
  play(() => {
    var rng = random.new(each(0..4))
    letters = "щжюWmoі".chars.list()
    var names = List<Text>()
    for at in 0..5 {
      // The first is her park, whose length decides where the button goes.
      size = if at == 0 { 1 + rng.below(30) } else { 60 - rng.below(3) * 15 }
      word_size = 3 + rng.below(60)
      var name = "{at}"
      for place in 1..size {
        is_gap = place % word_size == 0 and place < size - 1
        name.push_char(if is_gap { ' ' } else { letters[rng.below(letters.size)] })
      }

      names.push(name)
    }

    tab = today_with(names, rng.below(2) == 0)
    for width in [360, 361 + rng.below(500), 1280] { expect_whole_names(tab, names, width) }
  })
}
