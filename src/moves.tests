import test_tabs { BrowserTab, css, open_tab }
import unicode
import server/scenarios { anonymous }
import ../share/equipment { Equipment }
import ./account { join_by_form, joined }
import ./crew { load_starter_moves, new_coach, new_move, new_park, pick, train_at }
import ./guide { details_with }
import ./main { play }
import ./starter_guide { starter_note }
import ./training
import ./coaching

with scenarios

test "the guide is for those who have joined, and a sign-out clears every tab" with test_tabs {
  play(() => {
    expect anonymous().send(Server.moves.list()) fails e and e.kind is :signed_out

    tab = open_tab("/moves")
    join_by_form(tab, "olha")
    expect tab.is_visible("The guide has no moves yet.")
    open_tab("/account").click("Sign out")
    expect tab.is_visible("Sign in") and not tab.is_visible("The guide has no moves yet.")
  })
}

test "a move shows its neighbors, where she stands with each, and the parks for it" with test_tabs {
  play(() => {
    (coach, olha) = (new_coach(), joined("olha"))
    (hang, row) = (new_move(coach, "Hang", [:high_bar]), new_move(coach, "Row", [:low_bar]))
    pull_up = new_move(coach, "Pull-up", [:high_bar, :bench], after: [row, hang])
    _ = new_move(coach, "Flag", after: [new_move(coach, "Muscle-up", after: [pull_up])])
    _ = new_park(olha, "Hydropark", [:high_bar, :bench, :rope])
    olha.send(Server.training.choose_park(new_park(olha, "Obolon", [:high_bar])))

    tab = olha.open_tab("/moves/{pull_up}")
    expect tab.texts(css(".easier :is(a, .badge)"))
      == ["Hang", "Ready to try", "Row", "Needs low bar"]
    expect tab.texts(css(".harder :is(a, .badge)")) == ["Muscle-up", "Lead-ups first"]
    expect tab.is_visible("Pull, level 2")
    expect tab.texts(css(".park-links a")) == ["Hydropark"]
    expect not tab.is_visible("Unlink Hang") and not tab.is_visible("Add an easier move")
  })
}

test "she ticks and stars a move, and then ticks all that leads up to it at once" with test_tabs {
  play(() => {
    (coach, olha) = (new_coach(), joined("olha"))
    _ = new_move(coach, "Squat")
    negative = new_move(coach, "Negative", after: [new_move(coach, "Hang")])
    tab = olha.open_tab("/moves/{new_move(coach, "Pull-up", after: [negative])}")
    tab.click("Favorite Pull-up")
    tab.click("I can do Pull-up")
    tab.click("Tick 2 easier moves too")

    shown = olha.send(Server.moves.list())
    expect shown.filter(move => move.standing is not :ticked).map(move => move.name) == ["Squat"]
    expect shown.filter(move => move.is_favorite).map(move => move.name) == ["Pull-up"]

    tab.click("I can do Pull-up")
    tab.click("Favorite Pull-up")
    tab.reload()
    expect not tab.is_checked("I can do Pull-up") and tab.is_checked("I can do Negative")
    expect tab.attribute("Favorite Pull-up", "aria-pressed") == "false"
  })
}

test "a coach links a move both ways, is told of a circle, and unlinks it" with test_tabs {
  play(() => {
    coach = new_coach()
    _ = new_move(coach, "Negative", after: [new_move(coach, "Hang")])
    _ = new_move(coach, "Muscle-up")
    tab = coach.open_tab("/moves/{new_move(coach, "Pull-up")}")
    pick(tab, "Add an easier move", "neg")
    pick(tab, "Add a harder move", "mus")
    expect tab.texts(css(".easier a")) == ["Negative"]
      and tab.texts(css(".harder a")) == ["Muscle-up"]

    pick(tab, "Add a harder move", "hang")
    expect tab.has_text(
      css("body"),
      "Hang already leads up to Pull-up, so that would make a circle.",
    )

    for name in ["Negative", "Muscle-up"] {
      tab.click("Unlink {name}")
      tab.click("Unlink")
    }

    expect tab.count(css(".easier a, .harder a")) == 0
  })
}

test "typing Pull-up and pressing Enter links Pull-up, and not Negative pull-up" with test_tabs {
  play(() => {
    coach = new_coach()
    coach.send(Server.coaching.load_starter_guide())
    tab = coach.open_tab("/moves/{new_move(coach, "Archer pull")}")
    pick(tab, "Add an easier move", "Pull-up")
    expect tab.texts(css(".easier a")) == ["Pull-up"]
  })
}

// Some of these names match others, which come first by their level or by the alphabet.
test "a whole name picks its own move, however it's typed and whatever else matches"
    with test_tabs {
  set_time_limit(2m)
  play(() => {
    coach = new_coach()
    names: List<Text> = ["Бічний вис", "Вис", "Вис на одній", "Високий вис", "Ві", "Вї"]
    var after = List<Text>()
    is_chain = each(false, true)
    for name in reverse names {
      id = new_move(coach, name, after: after)
      if is_chain { after = [id] }
    }

    for (side, field) in [("easier", "Add an easier move"), ("harder", "Add a harder move")] {
      for at, name in names {
        tab = coach.open_tab("/moves/{new_move(coach, "{side} {at}")}")
        pick(tab, field, if side == "easier" { unicode.upper(name) } else { "{name} " })
        expect tab.texts(css(".neighbors a")) == [name]
        tab.close()
      }
    }
  })
}

test "a whole name picks its move even with another apostrophe or more space" with test_tabs {
  play(() => {
    coach = new_coach()
    _ = new_move(coach, "Кидок м'яча", after: [new_move(coach, "Легкий кидок  м’яча")])
    tab = coach.open_tab("/moves/{new_move(coach, "Стрибок")}")
    pick(tab, "Add an easier move", "Кидок  м’яча")
    expect tab.texts(css(".easier a")) == ["Кидок м'яча"]
  })
}

// Olha's map of the starter guide, at a park that has only a high bar.
fn starter_map() -> BrowserTab {
  olha = joined("olha")
  new_coach().send(Server.coaching.load_starter_guide())
  olha.send(Server.training.choose_park(new_park(olha, "Obolon", [:high_bar])))
  olha.open_tab("/moves")
}

test "a tick on the map lights up what comes next, and counts toward its family" with test_tabs {
  play(() => {
    tab = starter_map()
    expect tab.texts(css(".node.ready a")) == ["Dead hang"]
    expect tab.texts(css(".node.lacks_equipment a")) == ["Incline row"]
    expect tab.is_visible("Ready to try at Obolon")

    tab.click("I can do Dead hang")
    expect tab.texts(css(".node.ticked a")) == ["Dead hang"]
    expect tab.texts(css(".node.ready a")) == ["Scapular pull"]
    expect tab.texts(css(".families small"))
      == ["1 of 11", "0 of 10", "0 of 10", "0 of 8", "0 of 7"]
    pull_bar = css("[aria-selected=true] progress")
    expect tab.attribute(pull_bar, "value") == "1" and tab.attribute(pull_bar, "max") == "11"

    // The core's map borrows two pulls, one of which is the hang.
    tab.click(css(".families strong", text: "Core"))
    expect tab.count(css(".node")) == 12 and tab.texts(css(".node small")) == ["Pull", "Pull"]
    expect tab.count(css(".lines path")) == 12 and tab.count(css(".lines .done")) == 1
  })
}

test "a line runs from a lead-up down to its move, on a phone too" with test_tabs {
  play(() => {
    coach = new_coach()
    name = each("Pull-up", "A PULL-UP WITH A NAME SO LONG THAT EVERY BOX HAS TO GROW")
    _ = new_move(coach, name, after: [new_move(coach, "Hang"), new_move(coach, "Row")])
    tab = coach.open_tab("/moves")
    tab.resize(360, 800)
    [hang, _, pull_up] = tab.bounding_boxes(css(".node")) else panic("there are three moves")
    line = tab.bounding_boxes(css(".lines path"))[0]
    expect is_near(line.x, hang.x + hang.width / 2.0) and is_near(line.y, hang.y + hang.height)
    expect is_near(line.x + line.width, pull_up.x + pull_up.width / 2.0)
    expect is_near(line.y + line.height, pull_up.y)
    expect not tab.overflows_horizontally(css("html"))
  })
}

fn is_near(a: F64, b: F64) -> Bool { (a - b).abs() < 2.0 }

test "a search finds moves of every family, by name or by equipment" with test_tabs {
  play(() => {
    tab = starter_map()
    tab.type("Search", "NEGATIVE ")
    expect tab.texts(css(".results h3")) == ["Negative dip", "Negative pull-up"]
    tab.type("Search", "\u{a0}Dead hang\u{a0}")
    expect tab.texts(css(".results h3")) == ["Dead hang"]
    tab.type("Search", "parallettes")
    expect tab.texts(css(".results h3")) == ["Elbow lever", "Tuck sit", "L-sit"]
    tab.type("Search", "backflip")
    expect tab.is_visible("No move matches that.")
  })
}

test "a search finds a move by any one setup's equipment, and names each setup's" with test_tabs {
  play(() => {
    tab = starter_map()
    tab.type("Search", "monkey")
    expect tab.texts(css(".results h3"))
      == ["Dead hang", "Scapular pull", "Hanging knee raise", "Negative pull-up", "Pull-up"]
    expect tab.texts(css(".results small"))[4] == "Pull · High bar; or Monkey bars; or Rings"
    tab.resize(360, 800)
    expect not tab.overflows_horizontally(css("html, .results small"))
    tab.type("Search", "or monkey")
    expect tab.is_visible("No move matches that.")
  })
}

test "a move's screen lists every setup with its note, and marks hers if it fits" with test_tabs {
  play(() => {
    (ids, olha) = (load_starter_moves(new_coach()), joined("olha"))
    (monkey_note, rings_note) =
      (starter_note("Pull-up", :monkey_bars), starter_note("Pull-up", :rings))
    cases: List<(List<Equipment>, List<Text>)> = [
      ([:rings], ["Rings", "Your setup"]),
      ([:rings, :high_bar], ["High bar", "Your setup"]),
      ([:bench], []),
    ]

    for (items, marked) in cases {
      _ = train_at(olha, items)
      tab = olha.open_tab("/moves/{ids["Pull-up"]}")
      expect tab.texts(css(".setups :is(.needs li, .setup-note)"))
        == ["High bar", "Monkey bars", monkey_note, "Rings", rings_note]
      expect tab.texts(css(".hers .needs li, .setups .badge")) == marked
      tab.close()
    }
  })
}

// The path that draws the one picture in a move's box.
fn picture_on_map(tab: BrowserTab, name: Str) -> Text? {
  tab.attribute(css(".node:has([aria-label='I can do {name}']) .grip"), "d")
}

test "a box on the map shows her setup's equipment" with test_tabs {
  play(() => {
    (_, olha) = (load_starter_moves(new_coach()), joined("olha"))
    tab = olha.open_tab("/moves")
    expect picture_on_map(tab, "Pull-up") == picture_on_map(tab, "Chest-to-bar")

    _ = train_at(olha, [:rings])
    tab.reload()
    expect picture_on_map(tab, "Pull-up") == picture_on_map(tab, "Ring row")
    expect picture_on_map(tab, "Pull-up") != picture_on_map(tab, "Chest-to-bar")
  })
}

test "with no park, a move is ready if any of its setups needs nothing" with test_tabs {
  play(() => {
    details = details_with("Hang", [:high_bar], [[:rings, :bench], [:rings], []])
    _ = new_coach().send(Server.coaching.add_move(details))
    tab = joined("olha").open_tab("/moves")
    expect tab.texts(css(".node.ready a")) == ["Hang"] and tab.count(css(".node .place")) == 0
    tab.click(css(".node a"))
    expect tab.texts(css(".hers :is(.needs li, .setup-note)")) == ["No equipment", "Note 3"]
    expect tab.count(css(".park-links")) == 0
  })
}
