import calls { Seen }
import test_tabs { BrowserTab, css }
import server/scenarios { TestClient, becomes_true, wait }
import ./account { joined }
import ./coaching
import ./crew { load_starter_moves, new_coach, new_move, new_park }
import ./guide { details_of }
import ./linking
import ./main { play }
import ./park { ParkDetails }
import ./park_upkeep
import ./training

with scenarios, test_tabs

// `ids` has those of the moves and the parks, by name.
data Crew { coach: TestClient, olha: TestClient, ids: Map<Text, Text> }

fn Crew.new() -> Crew {
  coach = new_coach()
  var ids = Map<Text, Text>()
  ids["Squat"] = new_move(coach, "Squat")
  ids["Hang"] = new_move(coach, "Hang", [:high_bar])
  ids["Row"] = new_move(coach, "Row", [:low_bar])
  ids["Pull-up"] = new_move(coach, "Pull-up", [:high_bar], after: [ids["Hang"], ids["Row"]])
  ids["Muscle-up"] = new_move(coach, "Muscle-up", [:high_bar, :rings], after: [ids["Pull-up"]])
  ids["Hydropark"] = new_park(coach, "Hydropark", [:high_bar, :low_bar, :rings])
  ids["Obolon"] = new_park(coach, "Obolon", [:high_bar, :low_bar])
  ids["Podil"] = new_park(coach, "Podil", [:low_bar])
  ids["Lawn"] = new_park(coach, "Lawn", [])
  Crew { coach, olha: joined("olha"), ids }
}

fn ready(tab: BrowserTab) -> List<Text> { tab.texts(css(".ready-card h3")) }

fn change_park(tab: BrowserTab, name: Str) {
  tab.click("Change park")
  tab.click(css("[role=menuitemradio]", text: name))
}

test "a move is suggested once all its lead-ups are ticked, and only where it can be done" {
  play(() => {
    tab = Crew().olha.open_tab("/")
    tab.click("Train at Obolon")
    expect ready(tab) == ["Hang", "Row", "Squat"]
    expect tab.texts(css(".banner :is(h1, p)")) == ["Obolon", "High bar, Low bar"]
    tab.click("I can do Hang")
    expect ready(tab) == ["Row", "Squat"]
    tab.click("I can do Row")
    expect ready(tab) == ["Squat", "Pull-up"]
    expect tab.texts(css(".tally")) == ["You've ticked 2 of 5 moves. Tick what you can do"]

    change_park(tab, "Podil")
    expect ready(tab) == ["Squat"]
    expect tab.texts(css(".elsewhere :is(h3, .park-links, .missing)"))
      == ["Pull-up", "Possible at Hydropark, Obolon", "No high bar here"]
  })
}

test "a tick is saved though its reply is lost, and can be undone" {
  play(() => {
    tab = Crew().olha.open_tab("/")
    tab.click("Train at Lawn")
    tab.set_network(:lost_reply(1))
    tab.click("I can do Squat")
    expect becomes_true(45s, () => tab.is_visible("Undo"))
    expect tab.is_visible("All your next moves need something that this park doesn't have.")
    tab.click("Undo")
    expect ready(tab) == ["Squat"]
  })
}

test "she can reload or sign out straight after a tick" {
  play(() => {
    tab = Crew().olha.open_tab("/")
    tab.click("Train at Obolon")
    tab.click("I can do Hang")
    tab.reload()
    expect tab.browser_messages().is_empty()
    expect not tab.has_text(css("body"), "may not have been saved")

    tab.click("I can do Row")
    tab.click("Your account")
    tab.click("Sign out")
    expect tab.is_visible("Sign in")
  })
}

test "the newest tick has the only Undo, which still works on another screen, and comes again" {
  play(() => {
    tab = Crew().olha.open_tab("/")
    tab.click("Train at Obolon")
    tab.click("I can do Hang")
    wait(6s)
    tab.click("I can do Row")
    tab.click("Parks")
    expect tab.count("Undo") == 1 and tab.is_visible("Row is ticked.")
    wait(6s)
    tab.set_network(each(:ok, :lost_request(1)))
    tab.click("Undo")
    wait(20s)
    tab.click("Today")
    expect ready(tab) == ["Row", "Squat"]
    tab.click("I can do Row")
    expect tab.is_visible("Row is ticked.")
  })
}

test "an Undo that can't be saved says so, and an old offer doesn't come back" {
  play(() => {
    Crew { coach, olha, ids } = Crew()
    tab = olha.open_tab("/")
    tab.click("Train at Obolon")
    tab.click("I can do Hang")
    tab.click("Squat")
    coach.send(Server.coaching.remove_move(ids["Squat"], Seen.of(details_of("Squat"))))
    wait(1m)
    tab.click("Back to the start")
    expect not tab.is_visible("Undo")

    tab.click("I can do Row")
    tab.set_network(:offline)
    tab.click("Undo")
    wait(1m)
    expect tab.has_text(css("body"), "The server can't be reached")
  })
}

test "her open screen follows a new link, a corrected list and a removed park" {
  play(() => {
    Crew { coach, olha, ids } = Crew()
    tab = olha.open_tab("/")
    tab.click("Train at Obolon")
    expect coach.send(Server.linking.link(ids["Squat"], ids["Row"]))
    expect becomes_true(15s, () => ready(tab) == ["Hang", "Squat"])
    coach.send(Server.park_upkeep.set_equipment(ids["Obolon"], :high_bar, false))
    expect becomes_true(15s, () => ready(tab) == ["Squat"])

    obolon = ParkDetails { name: "Obolon", directions: "" }
    coach.send(Server.park_upkeep.remove(ids["Obolon"], Seen.of(obolon)))
    expect becomes_true(15s, () => tab.is_visible("Where are you training today?"))
    expect olha.send(Server.training.choose_park(ids["Obolon"])) fails e
      and e.message == "That park is no longer listed."
  })
}

test "an empty guide and a finished one are each explained" {
  play(() => {
    coach = new_coach()
    coach.send(Server.training.choose_park(new_park(coach, "Lawn", [])))
    expect coach.open_tab("/").is_visible("The coaches haven't added any moves yet.")
    coach.send(Server.training.set_ticked(new_move(coach, "Squat"), true))
    expect coach.open_tab("/").is_visible("You can do it all! Ask a coach for more.")
  })
}

test "missing equipment is named in the usual order, on Today and on the move's screen" {
  play(() => {
    _ = new_move(new_coach(), "Sled pull", [:rope, :pole])
    olha = joined("olha")
    olha.send(Server.training.choose_park(new_park(olha, "Lawn", [])))
    tab = olha.open_tab("/")
    expect tab.texts(css(".elsewhere :is(h3, .park-links, .missing)"))
      == ["Sled pull", "No listed park has everything for it.", "No pole here", "No rope here"]
    tab.click("Sled pull")
    expect tab.texts(css("hgroup .badge")) == ["Needs pole, rope"]
  })
}

test "a link skips to her favorites once she has one, but only on a narrow screen" {
  set_time_limit(2m)
  play(() => {
    (_, olha) = (load_starter_moves(new_coach()), joined("olha"))
    olha.send(Server.training.choose_park(new_park(olha, "Obolon", [:high_bar])))
    tab = olha.open_tab("/")
    tab.resize(360, 800)
    expect not tab.is_visible("Skip to your favorites")
    tab.click("Favorite Dead hang")
    expect tab.is_visible("Skip to your favorites")
    tab.resize(1280, 800)
    expect not tab.is_visible("Skip to your favorites")
  })
}

fn favorite_advice(tab: BrowserTab) -> List<Text> {
  tab.texts(css(".favorite :is(.missing, .advice, .swap a, .badge)"))
}

test "a favorite gives way to the nearest easier move that she can do at each park" {
  play(() => {
    Crew { olha, ids, .. } = Crew()
    olha.send(Server.training.set_favorite(ids["Muscle-up"], true))
    olha.send(Server.training.tick_all([ids["Hang"], ids["Row"]]))
    tab = olha.open_tab("/")
    tab.click("Train at Obolon")
    expect favorite_advice(tab)
      == ["No rings here", "Do this instead, 1 step easier", "Pull-up", "Ready to try"]
    expect tab.texts(css(".favorite .park-links")) == ["Possible at Hydropark"]

    change_park(tab, "Podil")
    expect favorite_advice(tab)
      == ["No high bar here", "No rings here", "Do this instead, 2 steps easier", "Row", "Can do"]
    change_park(tab, "Lawn")
    expect favorite_advice(tab).last() == "No easier move suits both you and this park."

    change_park(tab, "Hydropark")
    expect favorite_advice(tab) == ["Tick first: Pull-up"]
    tab.click(css(".ready-card [aria-label='I can do Pull-up']"))
    expect favorite_advice(tab) == ["This park has all that it needs."]
  })
}

test "of two easier moves that are just as near, the one that she can do comes first" {
  play(() => {
    Crew { olha, ids, .. } = Crew()
    olha.send(Server.training.set_favorite(ids["Muscle-up"], true))
    olha.send(Server.training.set_favorite(ids["Pull-up"], true))
    olha.send(Server.training.set_ticked(ids["Row"], true))
    tab = olha.open_tab("/")
    tab.click("Train at Obolon")
    expect tab.texts(css(".swap a")) == ["Row", "Hang"] and tab.is_visible("Tick first: Hang")

    tab.click("Favorite Muscle-up")
    expect tab.texts(css(".favorite h3")) == ["Pull-up"]
  })
}

test "of two that she can do, the harder comes first" {
  play(() => {
    Crew { coach, olha, ids } = Crew()
    expect coach.send(Server.linking.link(ids["Hang"], ids["Muscle-up"]))
    olha.send(Server.training.set_favorite(ids["Muscle-up"], true))
    olha.send(Server.training.tick_all([ids["Hang"], ids["Pull-up"]]))
    tab = olha.open_tab("/")
    tab.click("Train at Obolon")
    expect tab.texts(css(".swap a")) == ["Pull-up", "Hang"]
  })
}

test "each park says how many new moves it has for her" {
  play(() => {
    Crew { olha, ids, .. } = Crew()
    olha.send(Server.training.tick_all([ids["Squat"], ids["Pull-up"]]))
    expect olha.open_tab(each("/", "/parks")).texts(css(".park-card :is(h2, .badge)")) == [
      "Hydropark", "3 new moves for you", "Lawn", "0 new moves for you",
      "Obolon", "2 new moves for you", "Podil", "1 new move for you",
    ]
  })
}

test "a removed move leaves her count and her favorites" {
  play(() => {
    Crew { coach, olha, ids } = Crew()
    olha.send(Server.training.tick_all([ids["Squat"], ids["Hang"]]))
    olha.send(Server.training.set_favorite(ids["Squat"], true))
    coach.send(Server.coaching.remove_move(ids["Squat"], Seen.of(details_of("Squat"))))

    tab = olha.open_tab("/")
    tab.click("Train at Obolon")
    expect tab.texts(css(".tally")) == ["You've ticked 1 of 4 moves. Tick what you can do"]
    expect tab.is_visible("Star the moves that you love, and they'll be here.")
  })
}
