// What Today says about moves that can be done on other bars.
import test_tabs { BrowserTab, css }
import server/scenarios { TestClient, becomes_true }
import ../share/equipment { Equipment }
import ./account { joined }
import ./coaching
import ./crew { favorite_card, load_starter_moves, new_coach, new_park, ready_names, train_at }
import ./guide { details_with }
import ./main { play }
import ./moves
import ./park_upkeep
import ./starter_guide { starter_note }
import ./today
import ./training

with scenarios, test_tabs

// The equipment and the note on a ready move's card.
fn ready_card(tab: BrowserTab, name: Str) -> List<Text> {
  card = ".ready-card:has([aria-label='Favorite {name}'])"
  tab.texts(css("{card} .needs li")) + tab.texts(css("{card} .setup-note"))
}

test "a beginner with a high bar and parallel bars reaches 28 moves" {
  play(() => {
    (_, olha) = (load_starter_moves(new_coach()), joined("olha"))
    yard = train_at(olha, [:high_bar, :parallel_bars])
    tab = olha.open_tab("/")
    expect ready_names(tab) == [
      "Dead hang", "Glute bridge", "Incline push-up", "Incline row", "Knee push-up", "Plank",
      "Squat", "Support hold",
    ]
    expect olha.send(Server.today.ready_counts())[yard] == 8
    expect ready_card(tab, "Dead hang") == ["High bar"]
    for name in ["Incline push-up", "Incline row"] {
      expect ready_card(tab, name) == ["Parallel bars", starter_note(name, :parallel_bars)]
    }

    var reached = List<Text>()
    while olha.send(Server.today.plan())?.ready.first() is some(next) {
      olha.send(Server.training.set_ticked(next.id, true))
      reached.push(next.name)
    }

    expect reached.size == 28 and ["Push-up", "Pull-up", "Dip"].all(name => reached.has(name))
  })
}

// She's ready for Pull-up, and has starred it and Chest-to-bar.
fn keen_on_pull_ups(ids: Map<Text, Text>) -> TestClient {
  olha = joined("olha")
  ticked = ["Dead hang", "Scapular pull", "Incline row", "Australian row", "Negative pull-up"]
  olha.send(Server.training.tick_all(ticked.map(name => ids[name])))
  for name in ["Pull-up", "Chest-to-bar"] {
    olha.send(Server.training.set_favorite(ids[name], true))
  }

  olha
}

fn expect_pull_up_on(tab: BrowserTab, item: Equipment) {
  note = starter_note("Pull-up", item)
  expect ready_card(tab, "Pull-up") == [item.label, note]
  expect favorite_card(tab, "Pull-up") == ["This park has all that it needs.", item.label, note]
  expect favorite_card(tab, "Chest-to-bar") == [
    "No high bar here",
    "Do this instead, 1 step easier",
    "Pull-up",
    "Ready to try",
    "3 sets of 5",
    item.label,
    note,
  ]
}

test "a favorite that fits by another setup isn't swapped, and has one tick at every park" {
  play(() => {
    coach = new_coach()
    ids = load_starter_moves(coach)
    olha = keen_on_pull_ups(ids)
    park_id = train_at(olha, [:monkey_bars, :rings])
    tab = olha.open_tab("/")
    expect_pull_up_on(tab, :monkey_bars)

    coach.send(Server.park_upkeep.set_equipment(park_id, :monkey_bars, false))
    expect becomes_true(15s, () => ready_card(tab, "Pull-up").has("Rings"))
    expect_pull_up_on(tab, :rings)

    tab.click("I can do Pull-up")
    for item in [Equipment.high_bar, :monkey_bars, :bench] {
      _ = train_at(olha, [item])
      expect olha.send(Server.moves.one(ids["Pull-up"])).move.standing is :ticked
    }
  })
}

test "a favorite with no setup here lacks one thing, and gives way to a move on other bars" {
  play(() => {
    olha = keen_on_pull_ups(load_starter_moves(new_coach()))
    _ = new_park(olha, "All", [:high_bar, :monkey_bars, :rings])
    for item in [Equipment.high_bar, :monkey_bars, :rings, :rope] {
      _ = new_park(olha, item.label, [item])
    }

    _ = train_at(olha, [:parallel_bars])
    tab = olha.open_tab("/")
    expect favorite_card(tab, "Pull-up") == [
      "No high bar here",
      "Do this instead, 2 steps easier",
      "Australian row",
      "Can do",
      "3 sets of 10",
      "Parallel bars",
      starter_note("Australian row", :parallel_bars),
    ]
    expect tab.texts(css(".favorite .park-links"))
      == ["Possible at All, High bar, Monkey bars, Rings", "Possible at All, High bar"]
  })
}

test "another setup doesn't get her past a move's lead-ups" {
  play(() => {
    (ids, olha) = (load_starter_moves(new_coach()), joined("olha"))
    olha.send(Server.training.set_favorite(ids["Pull-up"], true))
    _ = train_at(olha, [:rings])
    tab = olha.open_tab("/")
    expect favorite_card(tab, "Pull-up") == [
      "Tick first: Negative pull-up",
      "Start with",
      "Dead hang",
      "Hold for 30 seconds",
      "Rings",
      starter_note("Dead hang", :rings),
      "I can do it",
    ]
    expect not ready_names(tab).has("Pull-up")

    tab.click("Pull-up")
    expect tab.texts(css(".hers :is(.needs li, .setup-note)"))
      == ["Rings", starter_note("Pull-up", :rings)]
  })
}

test "parts of different setups never add up, and only the nearest one's are named" {
  play(() => {
    row = details_with("Feet-up row", [:low_bar, :bench], [[:rings, :wall_bars]])
    _ = new_coach().send(Server.coaching.add_move(row))
    olha = joined("olha")
    cases: List<(List<Equipment>, List<Text>, List<Text>)> = [
      ([:low_bar, :wall_bars], [], ["Feet-up row", "No bench here"]),
      ([:rings], [], ["Feet-up row", "No wall bars here"]),
      ([:rope], [], ["Feet-up row", "No low bar here", "No bench here"]),
      ([:rings, :wall_bars, :bench], ["Wall bars", "Rings", "Note 1"], []),
      ([:low_bar, :rings, :wall_bars, :bench], ["Low bar", "Bench"], []),
    ]

    for (items, ready, elsewhere) in cases {
      _ = train_at(olha, items)
      tab = olha.open_tab("/")
      expect ready_card(tab, "Feet-up row") == ready
      expect tab.texts(css(".elsewhere :is(h3, .missing)")) == elsewhere
      tab.close()
    }
  })
}
