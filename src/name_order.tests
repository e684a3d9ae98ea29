// Parks and moves go by the Ukrainian alphabet, wherever they're listed by name.
import test_tabs { css }
import server/scenarios
import ./account { joined }
import ./crew { new_coach, new_move, new_park }
import ./main { play }
import ./training

test "Ukrainian parks are in the same alphabetical order on every screen"
    with scenarios, test_tabs {
  play(() => {
    olha = joined("olha")
    for name in [
      "Оболонь", "Ірпінь", "Голосіївський", "Гідропарк", "Лук'янівка", "Лісова", "Євбаз",
    ] {
      _ = new_park(olha, name, [:high_bar])
    }

    hang = new_move(new_coach(), "Вис", [:high_bar])
    in_order: List<Text> = [
      "Гідропарк", "Голосіївський", "Євбаз", "Ірпінь", "Лісова", "Лук'янівка", "Оболонь",
    ]
    tab = olha.open_tab("/parks")
    expect tab.texts(css(".park-card h2")) == in_order
    tab.click("Today")
    expect tab.texts(css(".park-card h2")) == in_order
    tab.click("Train at Оболонь")
    tab.click("Change park")
    expect tab.texts(css("[role=menuitemradio]")) == in_order
    tab.visit("/moves/{hang}")
    expect tab.texts(css(".park-links a")) == in_order
  })
}

test "Latin names come first, and case doesn't count" with scenarios, test_tabs {
  play(() => {
    olha = joined("olha")
    for name in ["Ґанок", "Гуси", "Дніпро", "Йорданська", "їжак", "Ірпінь", "Natalka"] {
      _ = new_park(olha, name, [])
    }

    expect olha.open_tab("/parks").texts(css(".park-card h2"))
      == ["Natalka", "Гуси", "Ґанок", "Дніпро", "Ірпінь", "їжак", "Йорданська"]
  })
}

test "moves that tie go by the alphabet, unless she has ticked one" with scenarios, test_tabs {
  play(() => {
    (coach, olha) = (new_coach(), joined("olha"))
    _ = new_move(coach, "Присідання")
    (leg_raise, plank) = (new_move(coach, "Підйом ніг"), new_move(coach, "Планка"))
    olha.send(Server.training.choose_park(new_park(olha, "Газон", [])))
    tab = olha.open_tab("/")
    expect tab.texts(css(".ready-card h3")) == ["Підйом ніг", "Планка", "Присідання"]

    l_sit = new_move(coach, "Кут", [:parallel_bars], after: [leg_raise, plank])
    tab.visit("/moves/{l_sit}")
    expect tab.texts(css(".easier a")) == ["Підйом ніг", "Планка"]
    tab.click("Favorite Кут")
    tab.click("Moves")
    expect tab.texts(css(".node a")) == ["Підйом ніг", "Планка", "Присідання", "Кут"]

    tab.click("Today")
    expect tab.texts(css(".swap-name")) == ["Підйом ніг"] and tab.is_visible("Just as near: Планка")
    tab.click("I can do Планка")
    expect tab.texts(css(".swap-name")) == ["Планка"] and tab.is_visible("Just as near: Підйом ніг")
  })
}
