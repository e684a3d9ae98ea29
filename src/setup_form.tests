// A move's other setups, as a coach types them and as they fit on a phone.
import test_tabs { BrowserTab, css }
import server/scenarios { wait }
import ./account { joined }
import ./coaching
import ./crew {
  add_setup, equipment_field, load_starter_moves, new_coach, new_move, new_move_form, note_field,
  pick, train_at,
}
import ./guide { details_with }
import ./main { play }
import ./moves
import ./training

with scenarios, test_tabs

fn listed_setups(tab: BrowserTab) -> List<Text> {
  tab.texts(css(".setups :is(.needs li, .setup-note)"))
}

fn refusal_at(tab: BrowserTab, number: Int) -> List<Text> {
  tab.texts(css("[aria-label='Other setup {number}'] .field-error"))
}

test "a coach adds a move with three other setups, and then changes one and removes one" {
  play(() => {
    tab = new_move_form(new_coach(), "Hang")
    tab.click("High bar")
    add_setup(tab, 1, ["Bench", "Rings"], "Feet up.")
    add_setup(tab, 2, ["Rings"], "Feet down.")
    add_setup(tab, 3, [], "Use a branch.")
    expect not tab.is_visible("Add another setup") and tab.count(css(".equipment-tile")) == 12
    tab.click("Add the move")
    expect listed_setups(tab) == [
      "High bar", "Rings", "Bench", "Feet up.", "Rings", "Feet down.", "No equipment",
      "Use a branch.",
    ]

    tab.click("Edit")
    tab.click("Remove other setup 1")
    tab.click("Remove: Rings")

    // This also matches the wall bars, which are listed first.
    pick(tab, equipment_field(1), "wall")
    tab.type(note_field(1), "Lean on it.")
    tab.click("Save")
    expect listed_setups(tab)
      == ["High bar", "Wall", "Lean on it.", "No equipment", "Use a branch."]
  })
}

test "a wrong setup is refused in its own box, and the form keeps what was typed" {
  play(() => {
    coach = new_coach()
    tab = new_move_form(coach, "Hang")
    add_setup(tab, 1, ["Rings"], "Feet down.")
    add_setup(tab, 2, ["Rope"], "Hold tight.")
    tab.click("Add the move")
    expect refusal_at(tab, 1)
      == ["Other setup 1 needs everything that the main setup needs, so it would never be used."]

    // She can mend it by changing the main setup instead.
    tab.click("High bar")
    for note in ["   ", "ї".repeat(201)] {
      tab.type(note_field(2), note)
      tab.click("Add the move")
      expect refusal_at(tab, 1).is_empty()
      expect refusal_at(tab, 2) == ["Other setup 2 needs a note of up to 200 characters."]
      expect tab.value(note_field(2)) == note and tab.value(note_field(1)) == "Feet down."
    }

    expect coach.send(Server.moves.list()).is_empty()
    tab.type(note_field(2), "ї".repeat(200))
    tab.click("Add the move")
    expect listed_setups(tab) == ["High bar", "Rings", "Feet down.", "Rope", "ї".repeat(200)]
  })
}

test "a form with several faults is told of the name, then of the equipment, then of the note" {
  play(() => {
    coach = new_coach()
    _ = load_starter_moves(coach)
    tab = new_move_form(coach, "SQUAT")
    tab.click("Rope")
    add_setup(tab, 1, ["Rope"], "")
    refusals = css(".field-error, .form-error")
    tab.click("Add the move")
    expect tab.texts(refusals) == ["The guide already has a move with that name."]

    tab.type("Name", "Rope squat")
    tab.click("Add the move")
    expect tab.texts(refusals)
      == ["Other setup 1 needs everything that the main setup needs, so it would never be used."]

    tab.click("Remove: Rope")
    tab.click("Add the move")
    expect tab.texts(refusals) == ["Other setup 1 needs a note of up to 200 characters."]
    expect coach.send(Server.moves.list()).size == 46
  })
}

test "a coach can't save a main setup that hides the one that another coach has just added" {
  play(() => {
    (taras, iryna, olha) = (new_coach(), new_coach("iryna"), joined("olha"))
    dip = load_starter_moves(taras)["Dip"]
    olha.send(Server.training.set_ticked(dip, true))
    olha.send(Server.training.set_favorite(dip, true))
    (first, second) = (taras.open_tab("/moves/{dip}/edit"), iryna.open_tab("/moves/{dip}/edit"))
    second.click("Parallel bars")
    second.click("Rings")
    add_setup(first, 1, ["Rings"], "Keep them close.")
    first.click("Save")

    // Her first press is stopped to show his change, whether or not her page had heard of it.
    wait(each(0s, 5s))
    second.click("Save")
    expect second.value(note_field(1)) == "Keep them close."
    wait(5s)
    second.click("Save")
    expect refusal_at(second, 1)
      == ["Other setup 1 needs everything that the main setup needs, so it would never be used."]
    expect second.is_checked("Rings") and not second.is_checked("Parallel bars")

    shown = olha.send(Server.moves.one(dip)).move
    expect shown.setups.all.map(setup => setup.needs) == [[:parallel_bars], [:rings]]
    expect shown.standing is :ticked and shown.is_favorite
  })
}

test "if two coaches each add a third setup, the later one is refused as a fourth" {
  play(() => {
    (taras, iryna) = (new_coach(), new_coach("iryna"))
    id = taras.send(
      Server.coaching.add_move(details_with("Hang", [:high_bar], [[:rings], [:rope]]))
    )
    (first, second) = (taras.open_tab("/moves/{id}/edit"), iryna.open_tab("/moves/{id}/edit"))
    add_setup(first, 3, ["Pole"], "His")
    add_setup(second, 3, ["Bench"], "Hers")
    first.click("Save")
    for _ in 0..2 {
      wait(5s)
      second.click("Save")
    }

    expect refusal_at(second, 4) == ["Other setup 4 is one too many. A move can have up to 3."]
    second.click("Remove other setup 1")
    second.click("Save")
    expect listed_setups(second) == ["High bar", "Rope", "Note 2", "Pole", "His", "Bench", "Hers"]
  })
}

test "three setups with the longest notes are whole on a phone" {
  set_time_limit(2m)
  play(() => {
    coach = new_coach()
    note = each("Щ".repeat(200), "Тримайся! ".repeat(20))
    var row = details_with(
      "Row",
      [:high_bar],
      [[:parallel_bars, :parallettes, :wall_bars, :monkey_bars, :sit_up_bench], [:rings], []],
    )
    for edit setup in row.other_setups { setup.note = note }
    id = coach.send(Server.coaching.add_move(row))
    for favorite in [id, new_move(coach, "Flag", [:pole], after: [id])] {
      coach.send(Server.training.set_favorite(favorite, true))
    }

    _ = train_at(coach, [:rings])
    tab = coach.open_tab("/account")
    tab.resize(360, 800)
    screens: List<(Text, Text)> = [
      ("/", ".setup-note"),
      ("/moves/{id}", ".setup-note"),
      ("/moves/{id}/edit", ".setup textarea"),
    ]
    for (address, notes) in screens {
      tab.visit(address)
      expect not tab.overflows_horizontally(css("html, .card, .swap, .setup, {notes}"))
      boxes = tab.bounding_boxes(css(notes))
      expect boxes.size == 3
      for box in boxes {
        // No 200 characters fit in fewer than five lines.
        expect box.x >= 0.0 and box.x + box.width <= 360.0 and box.height >= 100.0
      }
    }
  })
}
