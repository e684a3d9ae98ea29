// Where Today tells her to start on a favorite whose lead-ups come first.
import test_tabs { BrowserTab, css }
import server/scenarios { TestClient, becomes_true, wait }
import ../share/equipment { Equipment }
import ./coaching
import ./crew {
  StarterCrew, favorite_card, is_inside_border, load_starter_moves, new_coach, new_move, new_park,
  on_favorite_card, ticked_by,
}
import ./guide { MoveDetails, OtherSetup, details_of }
import ./linking
import ./main { play }
import ./park_upkeep
import ./starter_guide { starter_note }
import ./training

with scenarios, test_tabs

// These are in the order of the cards.
fn starts(tab: BrowserTab) -> List<Text> { tab.texts(css(".start a")) }

fn press(tab: BrowserTab, favorite: Str) { tab.click(on_favorite_card(favorite, ".tick-button")) }

test "a beginner presses her way from Dead hang up to Pull-up" {
  play(() => {
    crew = StarterCrew(starred: ["Pull-up"])
    tab = crew.olha.open_tab("/")
    expect favorite_card(tab, "Pull-up") == [
      "Tick first: Negative pull-up",
      "Start with",
      "Dead hang",
      "Hold for 30 seconds",
      "I can do it",
    ]
    expect tab.attribute(css(".start a"), "href") == "/moves/{crew.ids["Dead hang"]}"

    way: List<Text> = [
      "Dead hang", "Incline row", "Australian row", "Scapular pull", "Negative pull-up",
    ]
    for name in way {
      expect starts(tab) == [name] and tab.is_visible("Tick first: Negative pull-up")
      press(tab, "Pull-up")
      expect tab.is_visible("{name} is ticked.")
    }

    expect favorite_card(tab, "Pull-up") == ["This park has all that it needs."]
    expect ticked_by(crew.olha) == way
  })
}

test "what lies behind a tick doesn't hold her up, until she unticks that on another device" {
  play(() => {
    StarterCrew { olha, .. } =
      StarterCrew(starred: ["Pull-up"], ticked: ["Dead hang", "Australian row"])
    tab = olha.open_tab("/")
    expect starts(tab) == ["Scapular pull"]
    olha.open_tab("/moves?family=pull", browser: "phone").click("I can do Australian row")
    expect becomes_true(15s, () => starts(tab) == ["Incline row"])
  })
}

test "the card gives the setup of the move to start with, and the favorite's only once she's ready" {
  play(() => {
    StarterCrew { olha, ids, .. } =
      StarterCrew(starred: ["Pull-up"], park: [:rings, :parallel_bars])
    tab = olha.open_tab("/")
    expect favorite_card(tab, "Pull-up") == [
      "Tick first: Negative pull-up", "Start with", "Dead hang", "Hold for 30 seconds", "Rings",
      starter_note("Dead hang", :rings), "I can do it",
    ]

    tab.click("Pull-up")
    expect tab.is_visible(starter_note("Pull-up", :rings))
    tab.back()
    press(tab, "Pull-up")
    expect favorite_card(tab, "Pull-up") == [
      "Tick first: Negative pull-up",
      "Start with",
      "Incline row",
      "3 sets of 12",
      "Parallel bars",
      starter_note("Incline row", :parallel_bars),
      "I can do it",
    ]

    olha.send(Server.training.set_ticked(ids["Negative pull-up"], true))
    expect becomes_true(15s, () => starts(tab).is_empty())
    expect favorite_card(tab, "Pull-up")
      == ["This park has all that it needs.", "Rings", starter_note("Pull-up", :rings)]
  })
}

test "two favorites can start with the same move, and Undo puts both back" {
  play(() => {
    crew = StarterCrew(starred: ["Dip", "Archer push-up"])
    tab = crew.olha.open_tab("/")
    expect starts(tab) == ["Incline push-up", "Incline push-up"]
    expect tab.count(css(".ready-card h3", text: "Incline push-up")) == 1

    press(tab, "Dip")
    expect starts(tab) == ["Knee push-up", "Knee push-up"]
    tab.click("Undo")
    expect starts(tab) == ["Incline push-up", "Incline push-up"] and ticked_by(crew.olha).is_empty()
  })
}

test "a favorite that's ticked, ready or swapped has no move to start with" {
  play(() => {
    crew = StarterCrew(starred: ["Pull-up", "Plank", "Muscle-up"], ticked: ["Pull-up"], park: [
      :rings, :parallel_bars,
    ])
    (tab, note) = (crew.olha.open_tab("/"), starter_note("Pull-up", :rings))
    expect favorite_card(tab, "Pull-up") == ["This park has all that it needs.", "Rings", note]
    expect favorite_card(tab, "Plank") == ["This park has all that it needs."]
    expect favorite_card(tab, "Muscle-up") == [
      "No high bar here",
      "Do this instead, 2 steps easier",
      "Pull-up",
      "Can do",
      "3 sets of 5",
      "Rings",
      note,
    ]
  })
}

test "her open card follows a coach's links" {
  play(() => {
    StarterCrew { coach, olha, ids, .. } = StarterCrew(starred: ["Pull-up"])
    tab = olha.open_tab("/")
    shrug = new_move(coach, "Active shrug")
    expect becomes_true(15s, () => tab.is_visible(css(".ready-card h3", text: "Active shrug")))
    expect starts(tab) == ["Dead hang"]
    expect coach.send(Server.linking.link(shrug, ids["Scapular pull"]))
    expect becomes_true(15s, () => starts(tab) == ["Active shrug"])
    coach.send(Server.linking.unlink(shrug, ids["Scapular pull"]))
    expect becomes_true(15s, () => starts(tab) == ["Dead hang"])
  })
}

test "she's never told to start with a move that her park has no setup for" {
  play(() => {
    StarterCrew { coach, olha, park_id, .. } =
      StarterCrew(starred: ["Pull-up"], ticked: ["Dead hang"], park: [:high_bar])
    tab = olha.open_tab("/")
    expect starts(tab) == ["Scapular pull"]  // Incline row is lower, but can't be done here.
    press(tab, "Pull-up")
    expect favorite_card(tab, "Pull-up") == ["Tick first: Negative pull-up"]
    expect tab.texts(css(".elsewhere h3")).has("Incline row")

    // Australian row still can't be done here, and she looks back through it.
    coach.send(Server.park_upkeep.set_equipment(park_id, :wall_bars, true))
    expect becomes_true(15s, () => starts(tab) == ["Incline row"])
  })
}

test "Undo is for the move that she pressed, though the card moved on before the reply came" {
  play(() => {
    crew = StarterCrew(starred: ["Pull-up"])
    tab = crew.olha.open_tab("/")
    tab.set_network(each(:lost_reply(1), :late_request(5s)))
    press(tab, "Pull-up")
    crew.olha.send(Server.training.set_ticked(crew.ids["Incline row"], true))
    expect becomes_true(45s, () => tab.is_visible("Dead hang is ticked."))
    tab.set_network(:ok)
    expect becomes_true(8s, () => starts(tab) == ["Australian row"])
    tab.click("Undo")
    wait(10s)  // By now a late copy of her tick has arrived too.
    expect starts(tab) == ["Dead hang"] and ticked_by(crew.olha) == ["Incline row"]
  })
}

test "a double click ticks one move, and the keyboard stays on the card's button" {
  play(() => {
    crew = StarterCrew(starred: ["Pull-up"])
    tab = crew.olha.open_tab("/")
    tab.double_click(on_favorite_card("Pull-up", ".tick-button"))
    expect ticked_by(crew.olha) == ["Dead hang"]
    tab.press("enter")
    expect ticked_by(crew.olha) == ["Dead hang", "Incline row"]
  })
}

test "the longest name, goal and note are whole at 360 pixels" {
  set_time_limit(2m)
  play(() => {
    (coach, word) = (new_coach(), each("WWWWWWWWWW", "Щоденно, й"))
    (name, goal, note) = (word.repeat(6), word.repeat(10), word.repeat(20))
    other_setups: List<OtherSetup> = [OtherSetup { id: 1, needs: Equipment.all[1..], note }]
    details = MoveDetails { ..details_of(name, [:high_bar]), goal, other_setups }
    favorite = new_move(coach, "Favorite", after: [coach.send(Server.coaching.add_move(details))])
    coach.send(Server.training.set_favorite(favorite, true))
    coach.send(Server.training.choose_park(new_park(coach, "Obolon", Equipment.all[1..])))

    tab = coach.open_tab("/")
    tab.resize(360, 800)
    expect tab.texts(css(".start :is(a, .start-goal, .setup-note)")) == [name, goal, note]
    expect not tab.overflows_horizontally(css("html, .favorite, .start, .start > *"))
    (outer, box) = (tab.bounding_box(css(".favorite")), tab.bounding_box(css(".start")))
    expect outer.x + outer.width <= 360.0 and is_inside_border(box, outer)
    parts = tab.bounding_boxes(css(".start :is(small, a, li, p, button)"))
    for at, part in parts {
      expect is_inside_border(part, box) and not parts[..at].any(other => other.overlaps(part))
    }
  })
}
