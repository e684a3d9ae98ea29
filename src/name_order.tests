// Parks and moves go by the Ukrainian alphabet, wherever they're listed by name.
import calls { Seen }
import random
import test_tabs { css }
import unicode
import server/scenarios { TestClient }
import ./account { joined }
import ./coaching
import ./crew { new_coach, new_move, new_park, ready_names }
import ./guide { details_of }
import ./main { play }
import ./moves
import ./outlook { ShownMove }
import ./park_upkeep
import ./parks
import ./plan { Plan }
import ./today
import ./training

test "Ukrainian parks are in the same alphabetical order on every screen"
    with scenarios, test_tabs {
  play(() => {
    olha = joined("olha")
    for name in [
      "Оболонь", "Ірпінь", "Голосіївський", "Гідропарк", "Лук'янівка", "Лісова", "Євбаз",
    ] {
      _ = new_park(olha, name, [:high_bar])
    }

    hang = new_move(new_coach(), "Вис", [:high_bar])
    in_order: List<Text> = [
      "Гідропарк", "Голосіївський", "Євбаз", "Ірпінь", "Лісова", "Лук'янівка", "Оболонь",
    ]
    tab = olha.open_tab("/parks")
    expect tab.texts(css(".park-card h2")) == in_order
    tab.click("Today")
    expect tab.texts(css(".park-card h2")) == in_order
    tab.click("Train at Оболонь")
    tab.click("Change park")
    expect tab.texts(css("[role=menuitemradio]")) == in_order
    tab.visit("/moves/{hang}")
    expect tab.texts(css(".park-links a")) == in_order
  })
}

test "Latin names come first, and case doesn't count" with scenarios, test_tabs {
  play(() => {
    olha = joined("olha")
    for name in ["Ґанок", "Гуси", "Дніпро", "Йорданська", "їжак", "Ірпінь", "Natalka"] {
      _ = new_park(olha, name, [])
    }

    expect olha.open_tab("/parks").texts(css(".park-card h2"))
      == ["Natalka", "Гуси", "Ґанок", "Дніпро", "Ірпінь", "їжак", "Йорданська"]
  })
}

test "moves that tie go by the alphabet, unless she has ticked one" with scenarios, test_tabs {
  play(() => {
    (coach, olha) = (new_coach(), joined("olha"))
    _ = new_move(coach, "Присідання")
    (leg_raise, plank) = (new_move(coach, "Підйом ніг"), new_move(coach, "Планка"))
    olha.send(Server.training.choose_park(new_park(olha, "Газон", [])))
    tab = olha.open_tab("/")
    expect ready_names(tab) == ["Підйом ніг", "Планка", "Присідання"]

    l_sit = new_move(coach, "Кут", [:parallel_bars], after: [leg_raise, plank])
    tab.visit("/moves/{l_sit}")
    expect tab.texts(css(".easier a")) == ["Підйом ніг", "Планка"]
    tab.click("Favorite Кут")
    tab.click("Moves")
    expect tab.texts(css(".node a")) == ["Підйом ніг", "Планка", "Присідання", "Кут"]

    tab.click("Today")
    expect tab.texts(css(".swap-name")) == ["Підйом ніг"] and tab.is_visible("Just as near: Планка")
    tab.click("I can do Планка")
    expect tab.texts(css(".swap-name")) == ["Планка"] and tab.is_visible("Just as near: Підйом ніг")
  })
}

// A name is drawn as its letters' places in this alphabet, so its right order is known without
// reading any text.
const model_alphabet = "abcdefghijklmnopqrstuvwxyzабвгґдеєжзиіїйклмнопрстуфхцчшщьюя"
const letter_count = model_alphabet.char_count()

type Spelling = List<Int>

// Some keyboards send й and ї as a letter and then a mark.
type Typing = lowercase | capitals | separate_marks

fn typed_name(spelling: Spelling, typing: Typing) -> Text {
  letters = model_alphabet.chars.list()
  name = spelling.map(place => "{letters[place]}").join("")
  match typing {
    :lowercase => name
    :capitals => unicode.upper(name)
    :separate_marks => unicode.nfd(name)
  }
}

// A scene gets few runs, and the first generated values are all small. So each run draws many names
// from a seed.
test "every list of parks or moves is in the alphabet's order" (seed: u32) with scenarios {
  set_time_limit(2m)
  var rng = random.new(seed), typings = Map<Spelling, Typing>()
  for _ in 0..40 {
    spelling = List.filled_by(1 + rng.below(4), _ => rng.below(letter_count))
    typings[spelling] = Typing.all[rng.below(Typing.all.size)]
  }

  names = typings.keys().map(spelling => typed_name(spelling, typings[spelling]))
  in_order = typings.keys().sorted().map(spelling => typed_name(spelling, typings[spelling]))
  play(() => expect_listed(names, in_order))
}

test "each letter has its place, at the start of a name and inside it" with scenarios {
  (typing, is_inside) = (each(Typing.all), each(false, true))
  in_order = List.filled_by(
    letter_count,
    place => typed_name(if is_inside { [40, place] } else { [place] }, typing),
  )
  play(() => expect_listed(in_order.reversed(), in_order))
}

// Gives each name to a park and to a move, and reads every list that the server sends of them,
// in a reply or in a refusal.
fn expect_listed(names: [Text], in_order: List<Text>) {
  coach = new_coach()
  for name in names { _ = new_park(coach, name, [:rope, :rings]) }
  first = new_move(coach, "First")
  ids = names.map(name => new_move(coach, name, [:rope], after: [first]))
  favorite = new_move(coach, "Favorite", [:rings], after: ids)
  expect coach.send(Server.parks.list()).map(park => park.details.name) == in_order
  expect names_of(coach.send(Server.moves.list())) == ["First"] + in_order + ["Favorite"]
  expect names_of(coach.send(Server.moves.one(first)).harder) == in_order
  expect coach.send(Server.coaching.remove_move(first, Seen.of(details_of("First")))) fails e
    and e.message.contains(in_order.join(", "))

  coach.send(Server.training.set_ticked(first, true))
  coach.send(Server.training.set_favorite(favorite, true))
  page = coach.send(Server.moves.one(favorite))
  expect names_of(page.easier) == in_order and names_of(page.unticked_before) == in_order
  expect page.parks.map(park => park.name) == in_order

  her_park = new_park(coach, "Her park", [:rope])
  coach.send(Server.training.choose_park(her_park))
  with_rope = plan_of(coach)
  expect names_of(with_rope.ready) == in_order
  expect with_rope.favorites[0].parks.map(park => park.name) == in_order
  expect with_rope.favorites[0].advice is :equipment_missing(some(swap))
    and names_of(swap.moves) == in_order

  coach.send(Server.park_upkeep.set_equipment(her_park, :rope, false))
  coach.send(Server.park_upkeep.set_equipment(her_park, :rings, true))
  with_rings = plan_of(coach)
  expect with_rings.elsewhere.map(entry => entry.move.name) == in_order
  expect with_rings.elsewhere[0].parks.map(park => park.name) == in_order
  expect with_rings.favorites[0].advice is :lead_ups_first(lead_ups, _)
    and names_of(lead_ups) == in_order

  coach.send(Server.park_upkeep.set_equipment(her_park, :rope, true))
  for name in in_order {
    :lead_ups_first(_, some(start)) = plan_of(coach).favorites[0].advice else panic("no start")
    expect start.name == name
    coach.send(Server.training.set_ticked(start.id, true))
  }
}

fn names_of(shown: [ShownMove]) -> List<Text> { shown.map(move => move.name) }

fn plan_of(member: TestClient) -> Plan {
  member.send(Server.today.plan()) else panic("she has a park")
}

test "two names tie only if they count as the same" (a: Text, b: Text) {
  expect (sort_key(a) == sort_key(b)) == (unicode.name_key(a) == unicode.name_key(b))
}

test "other characters go by their Unicode numbers, before any Ukrainian letter" {
  in_order: List<Text> = [
    "100", "Park 10", "Park 2", "z", "é", "ы", "а", "Лук", "Лук 2", "Лук'янівка", "Лук’янівка",
    "Лука",
  ]
  expect in_order.reversed().sorted_by(name => sort_key(name)) == in_order
}
