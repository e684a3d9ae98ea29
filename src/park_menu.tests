// "Change park" has to show each name whole, since two may differ only at the end.
import test_tabs { BrowserTab, css }
import server/scenarios { TestClient }
import ./account { joined }
import ./crew { new_park }
import ./main { play }
import ./map_words { is_inside_border, phone_of }
import ./training

with scenarios, test_tabs

// Adds these parks, chooses the first, and opens Today.
fn today_with(names: [Text], has_touch_screen: Bool) -> BrowserTab {
  olha = joined("olha")
  ids = names.map(name => new_park(olha, name, []))
  olha.send(Server.training.choose_park(ids[0]))
  tab = phone_of(olha, has_touch_screen)
  tab.visit("/")
  tab
}

fn expect_whole_names(tab: BrowserTab, names: [Text], width: Int) {
  tab.resize(width, 900)
  tab.click("Change park")
  expect tab.texts(css("[role=menuitemradio]")).sorted() == names.sorted()
  expect not tab.overflows_horizontally(css("html, [role=menu], [role=menu] *"))
  menu = tab.bounding_box(css("[role=menu]"))
  expect menu.x >= 0.0 and menu.x + menu.width <= F64(width)
  rows = tab.bounding_boxes(css("[role=menuitemradio]"))
  for at, row in rows {
    expect is_inside_border(row, menu) and not rows[..at].any(other => other.overlaps(row))

    // No more than one character fits in six pixels, and a line is over 18 high.
    letters = tab.texts(css("[role=menuitemradio]"))[at].char_count()
    expect row.height >= 18.0 * (F64(letters) * 6.0 / row.width).ceil()
  }

  tab.press("escape")
}

test "parks whose long names differ only at the end can be told apart on a phone" {
  set_time_limit(2m)
  play(() => {
    names: List<Text> = [
      "Голосіївський парк імені Максима Рильського, біля озера",
      "Голосіївський парк імені Максима Рильського, біля метро",
      "Щ".repeat(60),
    ]
    expect_whole_names(today_with(names, true), names, 360)
  })
}
