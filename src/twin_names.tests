// Names that look the same count as the same, for parks and for moves.
import calls { Edit }
import server/scenarios
import ./account { joined }
import ./coaching
import ./crew { new_coach, new_move, new_park }
import ./main { play }
import ./park { ParkDetails }
import ./park_upkeep

with scenarios

const park_is_taken = "There's already a park with that name."
const move_is_taken = "The guide already has a move with that name."
const is_blank = "Enter a name of up to 60 characters."

fn park_named(name: Str) -> ParkDetails { ParkDetails { name, directions: "" } }

test "another apostrophe, more space or an invisible character doesn't make a new name" {
  play(() => {
    (coach, olha) = (new_coach(), joined("olha"))
    ids = ["Лук'янівка", "Парк Слави", "Оболонь"].map(name => new_park(olha, name, []))
    for twin in [
      "ЛУК’ЯНІВКА",
      "Лукʼянівка",
      "Парк  Слави",
      "Парк\u{a0}Слави",
      "Парк\nСлави",
      "Обо\u{ad}лонь",
    ] {
      expect new_park(olha, twin, []) fails e and e.message == park_is_taken
    }

    expect new_park(olha, "\u{ad}", []) fails e and e.message == is_blank

    // The last of these begins with a Latin letter.
    for name in ["Лукянівка", "ПаркСлави", "Oболонь"] { expect new_park(olha, name, []) succeeds }
    renaming = Edit.of(park_named("Лук'янівка"), park_named("Лук’янівка"))
    expect olha.send(Server.park_upkeep.edit_details(ids[0], renaming)).name == "Лук’янівка"

    coach.send(Server.coaching.load_starter_guide())
    expect new_move(coach, "Dead  hang") fails e and e.message == move_is_taken
  })
}
