// The message that offers to undo a tick, which must never be where she taps next.
import calls { Seen }
import random
import test_tabs { BrowserTab, css }
import server/scenarios { becomes_true, wait }
import ./coaching
import ./crew {
  SmallCrew, StarterCrew, is_inside_border, new_coach, new_move, new_park, phone_of, ready_names,
  ticked_by,
}
import ./guide { details_of }
import ./main { play }
import ./training

with scenarios, test_tabs

const bar = ".shell > header nav"

fn scroll_to_end(tab: BrowserTab) { tab.scroll_by(css(".brand"), 0.0, 100_000.0) }

test "a tick is saved though its reply is lost, and can be undone" {
  play(() => {
    tab = SmallCrew().olha.open_tab("/")
    tab.click("Train at Lawn")
    tab.set_network(:lost_reply(1))
    tab.click("I can do Squat")
    expect becomes_true(45s, () => tab.is_visible("Undo"))
    expect tab.is_visible("All your next moves need something that this park doesn't have.")
    tab.click("Undo")
    expect ready_names(tab) == ["Squat"]
  })
}

test "the newest tick has the only Undo, which still works on another screen, and comes again" {
  play(() => {
    tab = SmallCrew().olha.open_tab("/")
    tab.click("Train at Obolon")
    tab.click("I can do Hang")
    wait(6s)
    tab.click("I can do Row")
    tab.click("Parks")
    expect tab.count("Undo") == 1 and tab.is_visible("Row is ticked.")
    wait(6s)
    tab.set_network(each(:ok, :lost_request(1)))
    tab.click("Undo")
    wait(20s)
    tab.click("Today")
    expect ready_names(tab) == ["Row", "Squat"]
    tab.click("I can do Row")
    expect tab.is_visible("Row is ticked.")
  })
}

test "an Undo that can't be saved says so, and an old offer doesn't come back" {
  play(() => {
    SmallCrew { coach, olha, ids } = SmallCrew()
    tab = olha.open_tab("/")
    tab.click("Train at Obolon")
    tab.click("I can do Hang")
    tab.click("Squat")
    coach.send(Server.coaching.remove_move(ids["Squat"], Seen.of(details_of("Squat"))))
    wait(1m)
    tab.click("Back to the start")
    expect not tab.is_visible("Undo")

    tab.click("I can do Row")
    tab.set_network(:offline)
    tab.click("Undo")
    wait(1m)
    expect tab.has_text(css("body"), "The server can't be reached")
  })
}

test "on a phone she presses her way up to Pull-up, and Undo takes back only the last tick" {
  set_time_limit(2m)
  play(() => {
    crew = StarterCrew(starred: ["Pull-up"])
    (width, height) = each((360, 740), (390, 844))
    tab = phone_of(crew.olha, true)
    tab.resize(width, height)
    tab.visit("/")
    for press in 0..5 {
      if press > 0 { wait(2s) }
      scroll_to_end(tab)
      button = tab.bounding_box(css(".favorite .tick-button"))
      expect button.y >= 0.0 and button.y + button.height <= F64(height)
      for other in tab.bounding_boxes(css(".toast, .shell > header, {bar}")) {
        expect not other.overlaps(button)
      }

      tab.tap(css(".favorite .tick-button"))
      expect tab.count("Undo") == 1
    }

    way: List<Text> = ["Dead hang", "Incline row", "Australian row", "Scapular pull"]
    expect ticked_by(crew.olha) == way + ["Negative pull-up"]
    wait(8s)
    expect not tab.bounding_box(css(".toast")).overlaps(tab.bounding_box(css(bar)))
    tab.tap("Parks")
    expect tab.address() == "/parks"
    tab.tap("Undo")
    expect ticked_by(crew.olha) == way and not tab.is_visible("Undo")
  })
}

test "however she ticks, only the newest tick has a message, for 10 seconds, and Undo is for it" {
  set_time_limit(2m)
  play(() => {
    var rng = random.new(each(0..4))
    crew = StarterCrew()
    tab = crew.olha.open_tab("/")
    var ticked = Set<Text>(), newest = "", time_left = 0s
    for _ in 0..20 {
      // She has few moves to choose from, so one is often ticked again while its message is up.
      name = ["Dead hang", "Plank", "Squat"][rng.below(3)]
      if time_left > 0s and rng.below(4) == 0 {
        tab.press_in("Undo", "enter")
        _ = ticked.swap_remove(newest)
        time_left = 0s
      } else if ticked.has(name) {
        crew.olha.send(Server.training.set_ticked(crew.ids[name], false))
        _ = ticked.swap_remove(name)
      } else {
        tab.press_in("I can do {name}", "enter")
        ticked.add(name)
        (newest, time_left) = (name, 10s)
      }

      pause = [2_200ms, 3_100ms, 9_300ms][rng.below(3)]  // No few of these add up to just 10s.
      wait(pause)
      time_left = time_left - pause
      expect ticked_by(crew.olha).sorted() == ticked.keys().sorted()
      expect tab.count(css(".toast")) == if time_left > 0s { 1 } else { 0 }
      expect time_left <= 0s or tab.is_visible("{newest} is ticked.")
    }
  })
}

test "on every screen from 360 pixels up, the bar is clear of it, and all else scrolls clear" {
  set_time_limit(3m)
  play(() => {
    coach = new_coach()
    name = each("Plank", "Щ".repeat(60))
    _ = new_move(coach, "Lunge", [:rope], after: [new_move(coach, "Squat")])
    _ = new_move(coach, name)
    coach.send(Server.training.choose_park(new_park(coach, "Obolon", [])))
    tab = phone_of(coach, each(false, true))
    tab.visit("/")
    tab.click("I can do {name}")
    links: List<Text> = [
      "Today", "Squat", "Edit", "Moves", "Add a move", "Parks", "Obolon", "Edit", "People",
      "Your account",
    ]

    for link in links {
      tab.press_in(link, "enter")
      for (width, height) in [(360, 740), (740, 360), (768, 500), (769, 500), (1280, 500)] {
        tab.resize(width, height)
        scroll_to_end(tab)
        message = tab.bounding_box(css(".toast"))
        expect message.x >= 0.0 and message.x + message.width <= F64(width)
        expect is_inside_border(tab.bounding_box("Undo"), message)
        expect not message.overlaps(tab.bounding_box(css(bar)))
        for control in tab.bounding_boxes(css("main :is(a, button, input, select, textarea)")) {
          expect control.y + control.height <= message.y
        }
      }
    }
  })
}

test "a question's buttons are clear of it, on a phone that's held either way" {
  set_time_limit(2m)
  play(() => {
    crew = StarterCrew()
    crew.coach.send(Server.training.choose_park(crew.park_id))
    tab = phone_of(crew.coach, true)
    tab.visit("/")
    for label in ["I can do Squat", "Lunge", "Unlink Squat"] { tab.click(label) }
    for (width, height) in [(360, 740), (360, 580), (640, 360), (740, 320)] {
      tab.resize(width, height)
      for button in tab.bounding_boxes(css(".confirm-buttons button")) {
        expect not button.overlaps(tab.bounding_box(css(".toast")))
      }
    }
  })
}
