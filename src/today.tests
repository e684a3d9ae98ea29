// What Today suggests at her park. start_with.tests and setups_today.tests have more.
import calls { Seen }
import test_tabs { BrowserTab, css }
import server/scenarios { becomes_true }
import ./account { joined }
import ./coaching
import ./crew {
  SmallCrew, favorite_card, load_starter_moves, new_coach, new_move, new_park, ready_names,
}
import ./guide { details_of }
import ./linking
import ./main { play }
import ./park { ParkDetails }
import ./park_upkeep
import ./training

with scenarios, test_tabs

fn change_park(tab: BrowserTab, name: Str) {
  tab.click("Change park")
  tab.click(css("[role=menuitemradio]", text: name))
}

test "a move is suggested once all its lead-ups are ticked, and only where it can be done" {
  play(() => {
    tab = SmallCrew().olha.open_tab("/")
    tab.click("Train at Obolon")
    expect ready_names(tab) == ["Hang", "Row", "Squat"]
    expect tab.texts(css(".banner :is(h1, p)")) == ["Obolon", "High bar, Low bar"]
    tab.click("I can do Hang")
    expect ready_names(tab) == ["Row", "Squat"]
    tab.click("I can do Row")
    expect ready_names(tab) == ["Squat", "Pull-up"]
    expect tab.texts(css(".tally")) == ["You've ticked 2 of 5 moves. Tick what you can do"]

    change_park(tab, "Podil")
    expect ready_names(tab) == ["Squat"]
    expect tab.texts(css(".elsewhere :is(h3, .park-links, .missing)"))
      == ["Pull-up", "Possible at Hydropark, Obolon", "No high bar here"]
  })
}

test "she can reload or sign out straight after a tick" {
  play(() => {
    tab = SmallCrew().olha.open_tab("/")
    tab.click("Train at Obolon")
    tab.click("I can do Hang")
    tab.reload()
    expect tab.browser_messages().is_empty()
    expect not tab.has_text(css("body"), "may not have been saved")

    tab.click("I can do Row")
    tab.click("Your account")
    tab.click("Sign out")
    expect tab.is_visible("Sign in")
  })
}

test "her open screen follows a new link, a corrected list and a removed park" {
  play(() => {
    SmallCrew { coach, olha, ids } = SmallCrew()
    tab = olha.open_tab("/")
    tab.click("Train at Obolon")
    expect coach.send(Server.linking.link(ids["Squat"], ids["Row"]))
    expect becomes_true(15s, () => ready_names(tab) == ["Hang", "Squat"])
    coach.send(Server.park_upkeep.set_equipment(ids["Obolon"], :high_bar, false))
    expect becomes_true(15s, () => ready_names(tab) == ["Squat"])

    obolon = ParkDetails { name: "Obolon", directions: "" }
    coach.send(Server.park_upkeep.remove(ids["Obolon"], Seen.of(obolon)))
    expect becomes_true(15s, () => tab.is_visible("Where are you training today?"))
    expect olha.send(Server.training.choose_park(ids["Obolon"])) fails e
      and e.message == "That park is no longer listed."
  })
}

test "an empty guide and a finished one are each explained" {
  play(() => {
    coach = new_coach()
    coach.send(Server.training.choose_park(new_park(coach, "Lawn", [])))
    expect coach.open_tab("/").is_visible("The coaches haven't added any moves yet.")
    coach.send(Server.training.set_ticked(new_move(coach, "Squat"), true))
    expect coach.open_tab("/").is_visible("You can do it all! Ask a coach for more.")
  })
}

test "missing equipment is named in the usual order, on Today and on the move's screen" {
  play(() => {
    _ = new_move(new_coach(), "Sled pull", [:rope, :pole])
    olha = joined("olha")
    olha.send(Server.training.choose_park(new_park(olha, "Lawn", [])))
    tab = olha.open_tab("/")
    expect tab.texts(css(".elsewhere :is(h3, .park-links, .missing)"))
      == ["Sled pull", "No listed park has everything for it.", "No pole here", "No rope here"]
    tab.click("Sled pull")
    expect tab.texts(css("hgroup .badge")) == ["Needs pole, rope"]
  })
}

test "a link skips to her favorites once she has one, but only on a narrow screen" {
  set_time_limit(2m)
  play(() => {
    (_, olha) = (load_starter_moves(new_coach()), joined("olha"))
    olha.send(Server.training.choose_park(new_park(olha, "Obolon", [:high_bar])))
    tab = olha.open_tab("/")
    tab.resize(360, 800)
    expect not tab.is_visible("Skip to your favorites")
    tab.click("Favorite Dead hang")
    expect tab.is_visible("Skip to your favorites")
    tab.resize(1280, 800)
    expect not tab.is_visible("Skip to your favorites")
  })
}

test "a favorite gives way to the nearest easier move that she can do at each park" {
  play(() => {
    SmallCrew { olha, ids, .. } = SmallCrew()
    olha.send(Server.training.set_favorite(ids["Muscle-up"], true))
    olha.send(Server.training.tick_all([ids["Hang"], ids["Row"]]))
    tab = olha.open_tab("/")
    tab.click("Train at Obolon")
    expect favorite_card(tab, "Muscle-up")
      == ["No rings here", "Do this instead, 1 step easier", "Pull-up", "Ready to try", "5 reps"]
    expect tab.texts(css(".favorite .park-links")) == ["Possible at Hydropark"]

    change_park(tab, "Podil")
    expect favorite_card(tab, "Muscle-up") == [
      "No high bar here",
      "No rings here",
      "Do this instead, 2 steps easier",
      "Row",
      "Can do",
      "5 reps",
    ]
    change_park(tab, "Lawn")
    expect favorite_card(tab, "Muscle-up").last() == "No easier move suits both you and this park."

    change_park(tab, "Hydropark")
    expect favorite_card(tab, "Muscle-up")
      == ["Tick first: Pull-up", "Start with", "Pull-up", "5 reps", "I can do it"]
    tab.click(css(".ready-card [aria-label='I can do Pull-up']"))
    expect favorite_card(tab, "Muscle-up") == ["This park has all that it needs."]
  })
}

test "of two easier moves that are just as near, the one that she can do comes first" {
  play(() => {
    SmallCrew { olha, ids, .. } = SmallCrew()
    olha.send(Server.training.set_favorite(ids["Muscle-up"], true))
    olha.send(Server.training.set_favorite(ids["Pull-up"], true))
    olha.send(Server.training.set_ticked(ids["Row"], true))
    tab = olha.open_tab("/")
    tab.click("Train at Obolon")
    expect tab.texts(css(".swap a")) == ["Row", "Hang"] and tab.is_visible("Tick first: Hang")

    tab.click("Favorite Muscle-up")
    expect tab.texts(css(".favorite h3")) == ["Pull-up"]
  })
}

test "of two that she can do, the harder comes first" {
  play(() => {
    SmallCrew { coach, olha, ids } = SmallCrew()
    expect coach.send(Server.linking.link(ids["Hang"], ids["Muscle-up"]))
    olha.send(Server.training.set_favorite(ids["Muscle-up"], true))
    olha.send(Server.training.tick_all([ids["Hang"], ids["Pull-up"]]))
    tab = olha.open_tab("/")
    tab.click("Train at Obolon")
    expect tab.texts(css(".swap a")) == ["Pull-up", "Hang"]
  })
}

test "each park says how many new moves it has for her" {
  play(() => {
    SmallCrew { olha, ids, .. } = SmallCrew()
    olha.send(Server.training.tick_all([ids["Squat"], ids["Pull-up"]]))
    expect olha.open_tab(each("/", "/parks")).texts(css(".park-card :is(h2, .badge)")) == [
      "Hydropark", "3 new moves for you", "Lawn", "0 new moves for you",
      "Obolon", "2 new moves for you", "Podil", "1 new move for you",
    ]
  })
}

test "a removed move leaves her count and her favorites" {
  play(() => {
    SmallCrew { coach, olha, ids } = SmallCrew()
    olha.send(Server.training.tick_all([ids["Squat"], ids["Hang"]]))
    olha.send(Server.training.set_favorite(ids["Squat"], true))
    coach.send(Server.coaching.remove_move(ids["Squat"], Seen.of(details_of("Squat"))))

    tab = olha.open_tab("/")
    tab.click("Train at Obolon")
    expect tab.texts(css(".tally")) == ["You've ticked 1 of 4 moves. Tick what you can do"]
    expect tab.is_visible("Star the moves that you love, and they'll be here.")
  })
}
