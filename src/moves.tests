// Who may read the guide, and what a move's own screen shows.
import test_tabs { css, open_tab }
import server/scenarios { anonymous }
import ../share/equipment { Equipment }
import ./account { join_by_form, joined }
import ./crew { load_starter_moves, new_coach, new_move, new_park, train_at }
import ./guide { details_with }
import ./main { play }
import ./starter_guide { starter_note }
import ./training
import ./coaching

with scenarios, test_tabs

test "the guide is for those who have joined, and a sign-out clears every tab" {
  play(() => {
    expect anonymous().send(Server.moves.list()) fails e and e.kind is :signed_out

    tab = open_tab("/moves")
    join_by_form(tab, "olha")
    expect tab.is_visible("The guide has no moves yet.")
    open_tab("/account").click("Sign out")
    expect tab.is_visible("Sign in") and not tab.is_visible("The guide has no moves yet.")
  })
}

test "a move shows its neighbors, where she stands with each, and the parks for it" {
  play(() => {
    (coach, olha) = (new_coach(), joined("olha"))
    (hang, row) = (new_move(coach, "Hang", [:high_bar]), new_move(coach, "Row", [:low_bar]))
    pull_up = new_move(coach, "Pull-up", [:high_bar, :bench], after: [row, hang])
    _ = new_move(coach, "Flag", after: [new_move(coach, "Muscle-up", after: [pull_up])])
    _ = new_park(olha, "Hydropark", [:high_bar, :bench, :rope])
    olha.send(Server.training.choose_park(new_park(olha, "Obolon", [:high_bar])))

    tab = olha.open_tab("/moves/{pull_up}")
    expect tab.texts(css(".easier :is(a, .badge)"))
      == ["Hang", "Ready to try", "Row", "Needs low bar"]
    expect tab.texts(css(".harder :is(a, .badge)")) == ["Muscle-up", "Lead-ups first"]
    expect tab.is_visible("Pull, level 2")
    expect tab.texts(css(".park-links a")) == ["Hydropark"]
    expect not tab.is_visible("Unlink Hang") and not tab.is_visible("Add an easier move")
  })
}

test "she ticks and stars a move, and then ticks all that leads up to it at once" {
  play(() => {
    (coach, olha) = (new_coach(), joined("olha"))
    _ = new_move(coach, "Squat")
    negative = new_move(coach, "Negative", after: [new_move(coach, "Hang")])
    tab = olha.open_tab("/moves/{new_move(coach, "Pull-up", after: [negative])}")
    tab.click("Favorite Pull-up")
    tab.click("I can do Pull-up")
    tab.click("Tick 2 easier moves too")

    shown = olha.send(Server.moves.list())
    expect shown.filter(move => move.standing is not :ticked).map(move => move.name) == ["Squat"]
    expect shown.filter(move => move.is_favorite).map(move => move.name) == ["Pull-up"]

    tab.click("I can do Pull-up")
    tab.click("Favorite Pull-up")
    tab.reload()
    expect not tab.is_checked("I can do Pull-up") and tab.is_checked("I can do Negative")
    expect tab.attribute("Favorite Pull-up", "aria-pressed") == "false"
  })
}

test "a move's screen lists every setup with its note, and marks hers if it fits" {
  play(() => {
    (ids, olha) = (load_starter_moves(new_coach()), joined("olha"))
    (monkey_note, rings_note) =
      (starter_note("Pull-up", :monkey_bars), starter_note("Pull-up", :rings))
    cases: List<(List<Equipment>, List<Text>)> = [
      ([:rings], ["Rings", "Your setup"]),
      ([:rings, :high_bar], ["High bar", "Your setup"]),
      ([:bench], []),
    ]

    for (items, marked) in cases {
      _ = train_at(olha, items)
      tab = olha.open_tab("/moves/{ids["Pull-up"]}")
      expect tab.texts(css(".setups :is(.needs li, .setup-note)"))
        == ["High bar", "Monkey bars", monkey_note, "Rings", rings_note]
      expect tab.texts(css(".hers .needs li, .setups .badge")) == marked
      tab.close()
    }
  })
}

test "with no park, a move is ready if any of its setups needs nothing" {
  play(() => {
    details = details_with("Hang", [:high_bar], [[:rings, :bench], [:rings], []])
    _ = new_coach().send(Server.coaching.add_move(details))
    tab = joined("olha").open_tab("/moves")
    expect tab.texts(css(".node.ready a")) == ["Hang"] and tab.count(css(".node .place")) == 0
    tab.click(css(".node a"))
    expect tab.texts(css(".hers :is(.needs li, .setup-note)")) == ["No equipment", "Note 3"]
    expect tab.count(css(".park-links")) == 0
  })
}
