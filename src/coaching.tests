// How a coach adds, edits and removes a move.
import tasks
import test_tabs { css }
import server/scenarios { wait }
import ./account { joined }
import ./crew { load_starter_moves, new_coach, new_move, new_move_form, new_park, ready_names }
import ./guide { details_of }
import ./main { play }
import ./moves
import ./training

with scenarios

test "a coach describes a move, edits it and removes it" with test_tabs {
  play(() => {
    tab = new_coach().open_tab("/moves")
    tab.click("Add a move")
    tab.type("Name", " Bar dip ")
    tab.type("Goal for a tick", "8 reps")
    tab.type("How to do it", "Keep your elbows in.")
    tab.click("Bench")
    tab.click("Low bar")
    tab.click("Add the move")
    expect tab.texts(css("h1, .goal, .instructions"))
      == ["Bar dip", "8 reps", "Keep your elbows in."]
    expect tab.texts(css(".needs li")) == ["Low bar", "Bench"]

    tab.click("Edit")
    tab.click("Bench")
    tab.click("Save")
    expect tab.texts(css(".needs li")) == ["Low bar"]

    tab.click("Edit")
    tab.click("Remove this move")
    tab.click("Remove")
    expect tab.is_visible("The guide has no moves yet.")
  })
}

test "a member has no way to write in the guide, with the page or without it" with test_tabs {
  play(() => {
    (squat, olha) = (new_move(new_coach(), "Squat"), joined("olha"))
    refusal = "Only coaches can change moves and their links."
    expect not olha.open_tab("/moves").is_visible("Add a move")
    expect not olha.open_tab("/moves/{squat}").is_visible("Edit")
    expect olha.open_tab("/moves/new").is_visible(refusal)
    expect olha.open_tab("/moves/{squat}/edit").is_visible(refusal)

    renaming = Server.coaching.edit_move(squat, Edit.of(details_of("Squat"), details_of("Sit")))
    removing = Server.coaching.remove_move(squat, Seen.of(details_of("Squat")))
    expect new_move(olha, "Nap") fails e and e.message == refusal
    expect olha.send(Server.coaching.load_starter_guide()) fails e and e.message == refusal
    expect olha.send(renaming) fails e and e.message == refusal
    expect olha.send(removing) fails e and e.message == refusal
  })
}

test "a coach whose screen is behind can't overwrite or remove another's edit" {
  play(() => {
    (taras, iryna) = (new_coach(), new_coach("iryna"))
    (squat, seen) = (new_move(taras, "Squat"), details_of("Squat"))
    _ = iryna.send(Server.coaching.edit_move(squat, Edit.of(seen, details_of("Air squat"))))

    late_edit = Server.coaching.edit_move(squat, Edit.of(seen, details_of("Deep squat")))
    late_removal = Server.coaching.remove_move(squat, Seen.of(seen))
    expect taras.send(late_edit) fails e and e.code == "changed_elsewhere"
    expect taras.send(late_removal) fails e and e.code == "changed_elsewhere"
  })
}

test "a move is added once, even if the reply is lost" with test_tabs {
  play(() => {
    coach = new_coach()
    tab = new_move_form(coach, "Squat")
    tab.set_network(:lost_reply(1))
    tab.click("Add the move")
    wait(45s)
    expect tab.texts(css("h1")) == ["Squat"] and coach.send(Server.moves.list()).size == 1
  })
}

const warning = "With no lead-ups, every beginner will be offered this move."

test "a new move is suggested only once she has ticked the lead-ups from its form" with test_tabs {
  play(() => {
    (coach, olha) = (new_coach(), joined("olha"))
    ids = load_starter_moves(coach)
    olha.send(Server.training.choose_park(new_park(olha, "Obolon", [:high_bar])))
    today = olha.open_tab("/")

    tab = new_move_form(coach, "One-arm pull-up", ["Pull-up", "Chest-to-bar"])
    expect not tab.is_visible(warning)
    tab.click("High bar")
    tab.click("Add the move")
    expect tab.texts(css(".easier a")) == ["Pull-up", "Chest-to-bar"]
    wait(5s)
    expect today.has_text(css(".tally"), "0 of 47 moves")
    expect ready_names(today) == ["Dead hang", "Glute bridge", "Knee push-up", "Plank", "Squat"]

    for (easier, is_suggested) in [("Pull-up", false), ("Chest-to-bar", true)] {
      olha.send(Server.training.set_ticked(ids[easier], true))
      wait(5s)
      expect ready_names(today).has("One-arm pull-up") == is_suggested
    }
  })
}

test "a new move is refused if a lead-up has gone, and its form keeps everything" with test_tabs {
  play(() => {
    (taras, iryna) = (new_coach(), new_coach("iryna"))
    flag = load_starter_moves(taras)["Human flag"]
    tab = new_move_form(iryna, "Flag walk", ["Human flag"])
    seen = Seen.of(taras.send(Server.coaching.details(flag)))
    taras.send(Server.coaching.remove_move(flag, seen))
    wait(5s)

    tab.click("Add the move")
    expect tab.is_visible("A lead-up is no longer in the guide. Take it off, or choose another.")
    expect tab.is_visible("Human flag (removed)") and not tab.is_visible(warning)
    expect tab.value("Name") == "Flag walk" and tab.value("Goal for a tick") == "1 rep"
    expect not taras.send(Server.moves.list()).any(move => move.name == "Flag walk")

    tab.click("Remove: Human flag")
    expect tab.is_visible(warning)
    tab.click("Add the move")
    expect tab.texts(css("h1")) == ["Flag walk"] and tab.count(css(".easier a")) == 0
  })
}

test "a lead-up that's given twice is linked once" {
  play(() => {
    coach = new_coach()
    hang = new_move(coach, "Hang")
    id = new_move(coach, "Pull-up", after: [hang, hang])
    expect coach.send(Server.moves.one(id)).move.lead_ups == [hang]
  })
}

test "if one coach adds a move just as another removes its lead-up, only one succeeds" {
  play(() => {
    (taras, iryna) = (new_coach(), new_coach("iryna"))
    hang = new_move(taras, "Hang")
    both = [
      taras.new_call(Server.coaching.add_move(details_of("Pull-up"), lead_ups: [hang])),
      iryna.new_call(Server.coaching.remove_move(hang, Seen.of(details_of("Hang")))),
    ]

    simulate(only: [], () => {
      expect tasks.map_index(2, i => both[i].send().status()).sorted() == [200, 400]
    })

    levels = taras.send(Server.moves.list()).map(move => move.level)
    expect levels == [1, 2] or levels.is_empty()
  })
}
