import test_tabs { css, open_tab }
import server/scenarios { anonymous }
import ./account { join_by_form, joined }
import ./crew { new_coach, new_move, new_park }
import ./main { play }
import ./training

with scenarios

test "the guide is for those who have joined, and a sign-out clears every tab" with test_tabs {
  play(() => {
    expect anonymous().send(Server.moves.list()) fails e and e.kind is :signed_out

    tab = open_tab("/moves")
    join_by_form(tab, "olha")
    expect tab.is_visible("The guide has no moves yet.")
    open_tab("/account").click("Sign out")
    expect tab.is_visible("Sign in") and not tab.is_visible("The guide has no moves yet.")
  })
}

test "a move shows its neighbors, where she stands with each, and the parks for it" with test_tabs {
  play(() => {
    (coach, olha) = (new_coach(), joined("olha"))
    (hang, row) = (new_move(coach, "Hang", [:high_bar]), new_move(coach, "Row", [:low_bar]))
    pull_up = new_move(coach, "Pull-up", [:high_bar, :bench], after: [row, hang])
    _ = new_move(coach, "Flag", after: [new_move(coach, "Muscle-up", after: [pull_up])])
    _ = new_park(olha, "Hydropark", [:high_bar, :bench, :rope])
    olha.send(Server.training.choose_park(new_park(olha, "Obolon", [:high_bar])))

    tab = olha.open_tab("/moves/{pull_up}")
    expect tab.texts(css(".easier :is(a, .badge)"))
      == ["Hang", "Ready to try", "Row", "Needs low bar"]
    expect tab.texts(css(".harder :is(a, .badge)")) == ["Muscle-up", "Lead-ups first"]
    expect tab.texts(css(".park-links a")) == ["Hydropark"]
    expect not tab.is_visible("Unlink Hang") and not tab.is_visible("Add an easier move")
  })
}

test "she ticks and stars a move, and then ticks all that leads up to it at once" with test_tabs {
  play(() => {
    (coach, olha) = (new_coach(), joined("olha"))
    _ = new_move(coach, "Squat")
    negative = new_move(coach, "Negative", after: [new_move(coach, "Hang")])
    tab = olha.open_tab("/moves/{new_move(coach, "Pull-up", after: [negative])}")
    tab.click("Favorite Pull-up")
    tab.click("I can do Pull-up")
    tab.click("Tick 2 easier moves too")

    shown = olha.send(Server.moves.list())
    expect shown.filter(move => move.standing is not :ticked).map(move => move.name) == ["Squat"]
    expect shown.filter(move => move.is_favorite).map(move => move.name) == ["Pull-up"]

    tab.click("I can do Pull-up")
    tab.click("Favorite Pull-up")
    tab.reload()
    expect not tab.is_checked("I can do Pull-up") and tab.is_checked("I can do Negative")
    expect tab.attribute("Favorite Pull-up", "aria-pressed") == "false"
  })
}

test "a coach links a move both ways, is told of a circle, and unlinks it" with test_tabs {
  play(() => {
    coach = new_coach()
    _ = new_move(coach, "Negative", after: [new_move(coach, "Hang")])
    _ = new_move(coach, "Muscle-up")
    tab = coach.open_tab("/moves/{new_move(coach, "Pull-up")}")
    pick(tab, "Add an easier move", "neg")
    pick(tab, "Add a harder move", "mus")
    expect tab.texts(css(".easier a")) == ["Negative"]
      and tab.texts(css(".harder a")) == ["Muscle-up"]

    pick(tab, "Add a harder move", "hang")
    expect tab.has_text(
      css("body"),
      "Hang already leads up to Pull-up, so that would make a circle.",
    )

    for name in ["Negative", "Muscle-up"] {
      tab.click("Unlink {name}")
      tab.click("Unlink")
    }

    expect tab.count(css(".easier a, .harder a")) == 0
  })
}

fn pick(tab: test_tabs.BrowserTab, field: Str, typed: Str) {
  tab.type(field, typed)
  tab.press("enter")
}
