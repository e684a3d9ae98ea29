// Which names a park or a move may be given. Names that look the same count as the same.
import calls { Edit }
import random
import test_tabs { css }
import server/scenarios
import ./account { joined }
import ./coaching
import ./crew {
  disguised, load_starter_moves, new_coach, new_move, new_move_form, new_park, park_named,
}
import ./guide { details_of }
import ./main { play }
import ./park_upkeep

with scenarios

const park_is_taken = "There's already a park with that name."
const move_is_taken = "The guide already has a move with that name."
const name_is_blank = "Enter a name of up to 60 characters."

test "a name that's taken or blank is refused, in any alphabet" with test_tabs {
  play(() => {
    coach = new_coach()
    _ = new_move(coach, "Вихід силою")
    tab = new_move_form(coach, "ВИХІД СИЛОЮ ")
    tab.click("Add the move")
    expect tab.is_visible(move_is_taken)
    expect tab.value("Goal for a tick") == "1 rep"

    tab.type("Name", "\u{a0}")
    tab.click("Add the move")
    expect tab.is_visible(name_is_blank)
  })
}

test "another apostrophe, more space or an invisible character doesn't make a new name" {
  play(() => {
    (coach, olha) = (new_coach(), joined("olha"))
    ids = ["Лук'янівка", "Парк Слави", "Оболонь"].map(name => new_park(olha, name, []))
    for twin in [
      "ЛУК’ЯНІВКА",
      "Лукʼянівка",
      "Парк  Слави",
      "Парк\u{a0}Слави",
      "Парк\nСлави",
      "Обо\u{ad}лонь",
    ] {
      expect new_park(olha, twin, []) fails e and e.message == park_is_taken
    }

    expect new_park(olha, "\u{ad}", []) fails e and e.message == name_is_blank

    // The last of these begins with a Latin letter.
    for name in ["Лукянівка", "ПаркСлави", "Oболонь"] { expect new_park(olha, name, []) succeeds }
    renaming = Edit.of(park_named("Лук'янівка"), park_named("Лук’янівка"))
    expect olha.send(Server.park_upkeep.edit_details(ids[0], renaming)).name == "Лук’янівка"

    coach.send(Server.coaching.load_starter_guide())
    expect new_move(coach, "Dead  hang") fails e and e.message == move_is_taken
  })
}

test "a park may have a move's name, and a new spelling of its own is recorded" with test_tabs {
  play(() => {
    _ = load_starter_moves(new_coach())
    tab = joined("olha").open_tab("/parks/new")
    tab.type("Name", "Squat")
    tab.click("Add the park")
    tab.click("Edit")
    tab.type("Name", "SQUAT")
    tab.type("How to find the bars", "By the lake")
    tab.click("Save")
    expect tab.texts(css(".history p")) == [
      "olha changed the name from “Squat” to “SQUAT”, and the directions from nothing to “By the lake”",
      "olha added the park",
    ]
  })
}

// No two of these count as the same, though some differ very little.
const plain_names: List<Text> = [
  "м'яч", "мяч", "м''яч", "м яч", "м' яч", "край ї", "краи ї", "край і", "крайї", "coc", "сос", "'",
]

test "however it's typed, a name is free until it's given, and then taken" (seed: u32) {
  set_time_limit(2m)
  play(() => {
    var rng = random.new(seed)
    coach = new_coach()
    (park, move) = (new_park(coach, "Other", []), new_move(coach, "Other"))
    for name in plain_names + [""] {
      if name != "" {
        expect new_park(coach, disguised(name, edit rng), []) succeeds
        expect new_move(coach, disguised(name, edit rng)) succeeds
      }

      twin = disguised(name, edit rng) + "\u{ad}"
      (for_park, for_move) = if name == "" {
        (name_is_blank, name_is_blank)
      } else {
        (park_is_taken, move_is_taken)
      }

      park_edit = Edit.of(park_named("Other"), park_named(twin))
      move_edit = Edit.of(details_of("Other"), details_of(twin))
      expect new_park(coach, twin, []) fails e and e.message == for_park
      expect new_move(coach, twin) fails e and e.message == for_move
      expect coach.send(Server.park_upkeep.edit_details(park, park_edit)) fails e
        and e.message == for_park
      expect coach.send(Server.coaching.edit_move(move, move_edit)) fails e
        and e.message == for_move
    }
  })
}
