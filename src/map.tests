// The map of a family's moves, as it's drawn. site/src/map_layout.tests checks where each goes.
import random
import test_tabs { BoundingBox, BrowserTab, css, open_blank_tab }
import unicode
import server/scenarios { TestClient }
import ../share/equipment { Equipment }
import ../share/family { Family }
import ./account { joined }
import ./coaching
import ./crew {
  StarterCrew, is_inside_border, load_starter_moves, new_coach, new_move, phone_of, train_at,
}
import ./guide { details_of }
import ./linking
import ./main { play }
import ./moves

with scenarios, test_tabs

test "a tick on the map lights up what comes next, and counts toward its family" {
  play(() => {
    tab = StarterCrew(park: [:high_bar]).olha.open_tab("/moves")
    expect tab.texts(css(".node.ready a")) == ["Dead hang"]
    expect tab.texts(css(".node.lacks_equipment a")) == ["Incline row"]
    expect tab.is_visible("Ready to try at Obolon")

    tab.click("I can do Dead hang")
    expect tab.texts(css(".node.ticked a")) == ["Dead hang"]
    expect tab.texts(css(".node.ready a")) == ["Scapular pull"]
    expect tab.texts(css(".families small"))
      == ["1 of 11", "0 of 10", "0 of 10", "0 of 8", "0 of 7"]
    pull_bar = css("[aria-selected=true] progress")
    expect tab.attribute(pull_bar, "value") == "1" and tab.attribute(pull_bar, "max") == "11"

    // The core's map borrows two pulls, one of which is the hang.
    tab.click(css(".families strong", text: "Core"))
    expect tab.count(css(".node")) == 12 and tab.texts(css(".node small")) == ["Pull", "Pull"]
    expect tab.count(css(".lines path")) == 12 and tab.count(css(".lines .done")) == 1
  })
}

test "a line runs from a lead-up down to its move, on a phone too" {
  play(() => {
    coach = new_coach()
    name = each("Pull-up", "A PULL-UP WITH A NAME SO LONG THAT EVERY BOX HAS TO GROW")
    _ = new_move(coach, name, after: [new_move(coach, "Hang"), new_move(coach, "Row")])
    tab = coach.open_tab("/moves")
    tab.resize(360, 800)
    [hang, _, pull_up] = tab.bounding_boxes(css(".node")) else panic("there are three moves")
    line = tab.bounding_boxes(css(".lines path"))[0]
    expect is_near(line.x, hang.x + hang.width / 2.0) and is_near(line.y, hang.y + hang.height)
    expect is_near(line.x + line.width, pull_up.x + pull_up.width / 2.0)
    expect is_near(line.y + line.height, pull_up.y)
    expect not tab.overflows_horizontally(css("html"))
  })
}

fn is_near(a: F64, b: F64) -> Bool { (a - b).abs() < 2.0 }

// The path that draws the one picture in a move's box.
fn picture_on_map(tab: BrowserTab, name: Str) -> Text? {
  tab.attribute(css(".node:has([aria-label='I can do {name}']) .grip"), "d")
}

test "a box on the map shows her setup's equipment" {
  play(() => {
    (_, olha) = (load_starter_moves(new_coach()), joined("olha"))
    tab = olha.open_tab("/moves")
    expect picture_on_map(tab, "Pull-up") == picture_on_map(tab, "Chest-to-bar")

    _ = train_at(olha, [:rings])
    tab.reload()
    expect picture_on_map(tab, "Pull-up") == picture_on_map(tab, "Ring row")
    expect picture_on_map(tab, "Pull-up") != picture_on_map(tab, "Chest-to-bar")
  })
}

// ## Names and pictures have to be whole wherever the map shows them

test "the starter guide's borrowed moves name their families whole on a phone" {
  set_time_limit(2m)
  play(() => {
    coach = new_coach()
    coach.send(Server.coaching.load_starter_guide())
    ids = Map.of(coach.send(Server.moves.list()), move => (move.name, move.id))
    expect coach.send(Server.linking.link(ids["Crow stand"], ids["Dip"]))

    tab = coach.open_tab("/moves")
    for width in [360, 390] {
      tab.resize(width, 800)
      tab.visit("/moves?family=push")
      expect_readable(tab, "Crow stand", "Balance")
      tab.visit("/moves?family=balance")
      expect_readable(tab, "Plank", "Core")
      expect_readable(tab, "Push-up", "Push")
      tab.visit("/moves?family=pull")
      expect_readable(tab, "Straight bar dip", "Push")
    }
  })
}

// Each family borrows from all the others, so on a phone the boxes are as narrow as they get. The
// moves' names take several lines, and a touch screen has a larger star.
test "every family's name is whole on every map, from 360 pixels up" {
  set_time_limit(3m)
  play(() => {
    coach = new_coach()
    lead_ups = Family.all.map(
      it => coach.send(Server.coaching.add_move(details_of(long_name(it), family: it)))
    )
    for it in Family.all {
      harder = coach.send(Server.coaching.add_move(details_of("Hard {it.name}", family: it)))
      for easier in lead_ups { expect coach.send(Server.linking.link(easier, harder)) }
    }

    tab = phone_of(coach, each(false, true))
    for shown in Family.all {
      tab.visit("/moves?family={shown.name}")
      for width in [360, 390, 520, 768, 1280] {
        tab.resize(width, 800)
        expect tab.bounding_box(css(".families [aria-selected=true] strong")).height
          <= tallest_tab_line
        expect not tab.overflows_horizontally(css(".families [role=tab]"))
        for guest in Family.all.filter(other => other != shown) {
          expect_readable(tab, long_name(guest), guest.label)
        }
      }
    }
  })
}

test "three Ukrainian names in a row are whole on a phone, and so are their pictures" {
  set_time_limit(2m)
  play(() => {
    coach = new_coach()
    _ = new_move(coach, "Австралійські підтягування")
    _ = new_move(coach, "Підтягування вузьким хватом")
    _ = new_move(coach, "Вихід силою", [:high_bar, :rings, :bench])
    tab = phone_of(coach, each(false, true))
    tab.visit("/moves")
    for width in [360, 390] {
      tab.resize(width, 800)
      expect_whole(tab, "Австралійські підтягування", 0)
      expect_whole(tab, "Підтягування вузьким хватом", 0)
      expect_whole(tab, "Вихід силою", 3)
      expect not tab.overflows_horizontally(css("html, .map-frame"))
    }

    tab.resize(1280, 800)
    expect tab.bounding_boxes(css(".node .equipment-picture")).size == 3
  })
}

// An ordinary name has up to 30 characters, in words of up to 14 letters.
fn ordinary_name(edit rng: random.Rng) -> Text {
  letters = "абвгґдеєжзиіїйклмнопрстуфхцчшщьюяmw".chars.list()
  longest = 6 + rng.below(9)
  var name = ""
  while name.char_count() < 30 {
    size = if rng.below(2) == 0 { longest } else { 1 + rng.below(longest) }
    for _ in 0..size { name.push_char(letters[rng.below(letters.size)]) }
    name.add(" ")
  }

  cut = unicode.first_graphemes(name, 30).trim()
  if rng.below(4) == 0 { unicode.upper(cut) } else { cut }
}

// Each run takes seconds in Chromium, so this has only a few seeds.
test "any ordinary name and any equipment are whole on any map, from 360 pixels up" {
  set_time_limit(3m)
  play(() => {
    var rng = random.new(each(0, 1, 2, 3, 4, 5, 6, 7, 256))
    var drawn = List<(Text, Int)>()
    var ids = List<Text>()
    coach = new_coach()
    for _ in 0..6 {
      (name, need_count) = (ordinary_name(edit rng), rng.below(Equipment.all.size + 1))
      after = ids.filter(_ => rng.below(4) == 0)
      ids.push(new_move(coach, name, Equipment.all[..need_count], after: after))
      drawn.push((name, need_count))
    }

    tab = phone_of(coach, rng.below(2) == 0)
    tab.visit("/moves")
    for width in [360, 361 + rng.below(500), 1280] {
      tab.resize(width, 800)
      expect not tab.overflows_horizontally(css("html"))
      for (name, need_count) in drawn { expect_whole(tab, name, need_count) }
      boxes = tab.bounding_boxes(css(".node"))
      for at, box in boxes { expect not boxes[..at].any(other => other.overlaps(box)) }
    }
  })
}

// Each word is on one line, and nothing cuts off or covers a word, a picture or the count.
fn expect_whole(tab: BrowserTab, name: Str, need_count: Int) {
  node = ".node:has([aria-label='I can do {name}'])"
  (box, link) = (tab.bounding_box(css(node)), tab.bounding_box(css("{node} a")))
  expect tab.texts(css("{node} .word")).join(" ") == name
  expect not tab.overflows_horizontally(css("{node} :is(a, .word, .pictures)"))
  for word in tab.bounding_boxes(css("{node} .word")) {
    expect word.height <= tallest_line and word.y + word.height <= link.y + link.height + 1.0
  }

  parts = tab.bounding_boxes(css("{node} :is(.word, .equipment-picture, .more)"))
  controls = tab.bounding_boxes(css("{node} :is(label, button)"))
  for at, part in parts {
    expect is_inside_border(part, box)
    expect not (controls + parts[..at]).any(other => other.overlaps(part))
  }

  left_out = tab.texts(css("{node} .more")).sum(count => count.to_int() else panic("not a count"))
  shown = if need_count == 0 {
    0
  } else {
    tab.bounding_boxes(css("{node} .equipment-picture")).size
  }

  expect shown + left_out == need_count
}

fn long_name(of: Family) -> Text { "The {of.name} move whose name is too long for its box" }

// These are in pixels. Two lines take at least 28 in a box, and 35 in a tab, whose type is larger.
const tallest_line = 23.0
const tallest_tab_line = 25.0

// The family's name is on one line, uncut, inside the move's box and clear of all else in there.
fn expect_readable(tab: BrowserTab, move_name: Str, family_name: Str) {
  node = ".node:has([aria-label='I can do {move_name}'])"
  word = tab.bounding_box(css("{node} small", text: family_name))
  expect word.height <= tallest_line
  expect not tab.overflows_horizontally(css("{node} :is(small, :has(small))"))
  expect is_inside_border(word, tab.bounding_box(css(node)))
  for other in tab.bounding_boxes(css("{node} :is(a, label, button)")) {
    expect not word.overlaps(other)
  }
}
