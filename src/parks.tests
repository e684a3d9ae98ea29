import calls { Seen }
import test_tabs { BrowserTab, css }
import server/scenarios { becomes_true, wait }
import ./account { joined }
import ./crew { new_coach, new_park }
import ./main { play }
import ./park { ParkDetails }
import ./park_upkeep
import ./training

with scenarios, test_tabs

test "one member adds a park, another corrects it, and the first sees who did" {
  play(() => {
    olha = joined("olha").open_tab("/parks")
    expect olha.is_visible("There are no parks yet. Add the one where you train.")
    olha.click("Add a park")
    olha.type("Name", "Hydropark")
    olha.click("Rope")
    olha.click("High bar")
    olha.click("Add the park")
    expect olha.is_checked("Rope") and not olha.is_checked("Rings")

    ivan = joined("ivan").open_tab(olha.address())
    ivan.click("Rope")
    ivan.click("Rings")
    ivan.click("This list is still right")
    expect becomes_true(15s, () => olha.count(css(".history p")) == 4)
    expect olha.is_checked("Rings") and not olha.is_checked("Rope")
    expect olha.texts(css(".history p")) == [
      "ivan confirmed the list",
      "ivan added the rings",
      "ivan took off the rope",
      "olha added the park",
    ]
  })
}

test "parks are listed by name, each with its equipment and its last check" {
  play(() => {
    (olha, ivan) = (joined("olha"), joined("ivan"))
    _ = new_park(ivan, "Podil", [])
    id = new_park(olha, "Obolon", [:rope, :high_bar])
    wait(3h)

    // A new name says nothing about the equipment, so it doesn't count as a check.
    tab = ivan.open_tab("/parks/{id}/edit")
    tab.type("Name", "Natalka")
    tab.click("Save")
    tab.click("Parks")
    expect tab.texts(css(".park-card h2")) == ["Natalka", "Podil"]
    expect tab.texts(css(".park-card p")) == ["High bar, Rope", "No equipment"]
    expect tab.count(css(".park-card .equipment-picture")) == 2
    expect tab.texts(css(".last-check"))
      == ["Checked by olha, 3 hours ago", "Checked by ivan, 3 hours ago"]
  })
}

test "a correction shows at once, and goes back if it can't be saved" {
  play(() => {
    olha = joined("olha")
    tab = olha.open_tab("/parks/{new_park(olha, "Obolon", [])}")
    tab.set_network(:offline)
    tab.click("Rings")
    expect tab.is_checked("Rings") and not tab.is_checked("Rope")
    wait(1m)
    expect not tab.is_checked("Rings") and tab.has_text(css("body"), "The server can't be reached")
  })
}

test "she can confirm the list while her own correction is still on its way" {
  play(() => {
    olha = joined("olha")
    tab = olha.open_tab("/parks/{new_park(olha, "Obolon", [:rope])}")
    tab.set_network(:late_request(1s))
    tab.click("Rings")
    tab.click("This list is still right")
    wait(3s)
    expect tab.texts(css(".history p"))
      == ["olha confirmed the list", "olha added the rings", "olha added the park"]
  })
}

test "on any connection, only someone else's correction stops her from confirming the list" {
  set_time_limit(2m)
  play(() => {
    (olha, ivan) = (joined("olha"), joined("ivan"))
    (network, has_ivan_corrected) = (each(0..4), each(false, true))
    presses: List<Text> = ["Rings", "Rope", "Rings"]
    for count in 0..=presses.size {
      id = new_park(olha, "Park {count}", [:rope])
      tab = olha.open_tab("/parks/{id}")
      if has_ivan_corrected { ivan.send(Server.park_upkeep.set_equipment(id, :pole, true)) }
      wait(2s)

      // The page may stop her without sending anything.
      tab.set_network(
        match network {
          0 => :ok
          1 => :late_request(1s)
          2 => :late_reply(1s)
          else => :lost_reply(1)
        },
        optional: has_ivan_corrected,
      )

      for label in presses[..count] { tab.click(label) }
      tab.click("This list is still right")
      wait(10s)
      is_confirmed = olha.send(Server.parks.history(id)).reports[0].change is :confirmed
      expect (count, is_confirmed) == (count, not has_ivan_corrected)
      tab.set_network(:ok)
      tab.close()
    }
  })
}

test "only a coach is offered a park's removal" {
  play(() => {
    olha = joined("olha")
    editor = "/parks/{new_park(olha, "Obolon", [])}/edit"
    expect not olha.open_tab(editor).is_visible("Remove this park")

    tab = new_coach().open_tab(editor)
    tab.click("Remove this park")
    tab.click("Remove")
    expect tab.address() == "/parks" and tab.count(css(".park-card")) == 0
  })
}

test "each member sees her own park marked, and the mark moves when she changes it" {
  set_time_limit(2m)
  play(() => {
    coach = new_coach()
    ids = Map.of(
      ["Оболонь", "Ірпінь", "Голосіївський", "Гідропарк", "Лук'янівка", "Лісова", "Євбаз"],
      name => (Text(name), new_park(coach, name, [:high_bar])),
    )
    (olha, iryna) =
      (joined("olha").open_tab("/parks"), joined("iryna").open_tab("/parks/{ids["Лісова"]}"))
    olha.click("Train at Оболонь")
    iryna.click("Train at Лісова")
    expect olha.address() == "/" and iryna.address() == "/"
    expect_marked(olha, ids, ["Оболонь"])
    expect_marked(iryna, ids, ["Лісова"])
    expect_marked(coach.open_tab("/"), ids, [])

    olha.click("Train at Євбаз")
    expect_marked(olha, ids, ["Євбаз"])
    expect_marked(iryna, ids, ["Лісова"])
  })
}

// Reads each park's screen and then the cards, where it leaves the tab. `ids` is by name.
fn expect_marked(tab: BrowserTab, ids: Map<Text, Text>, marked: List<Text>) {
  for name, id in ids {
    tab.visit("/parks/{id}")
    expect tab.is_visible("Your park") == marked.has(name)
    expect tab.is_visible("Go to Today") == marked.has(name)
    expect tab.is_visible("Train at {name}") != marked.has(name)
  }

  tab.click("Parks")
  expect tab.texts(css(".park-card:has(.your-park) h2")) == marked
  expect tab.texts(css(".park-card:has(a[href='/']) h2")) == marked
  for name, _ in ids { expect tab.is_visible("Train at {name}") != marked.has(name) }
}

test "her park's card and its screen both lead on to Today, on a phone too" {
  play(() => {
    olha = joined("olha")
    id = new_park(olha, "Оболонь", [])
    olha.send(Server.training.choose_park(id))
    tab = olha.open_tab(each("/parks", "/parks/{id}"))

    // This needs a real browser, where the click would miss a link that the card's own covered.
    tab.resize(360, 800)
    expect tab.is_visible("Your park") and not tab.overflows_horizontally(css("html"))
    tab.click("Go to Today")
    expect tab.address() == "/" and tab.texts(css("h1")) == ["Оболонь"]
  })
}

test "the mark follows a choice on her other device, and goes with a removed park" {
  play(() => {
    (coach, olha) = (new_coach(), joined("olha"))
    olha.send(Server.training.choose_park(new_park(olha, "Podil", [])))
    id = new_park(olha, "Obolon", [])
    tab = olha.open_tab("/parks")
    olha.send(Server.training.choose_park(id))
    expect becomes_true(15s, () => tab.texts(css(".park-card:has(.your-park) h2")) == ["Obolon"])

    coach.send(Server.park_upkeep.remove(id, Seen.of(ParkDetails {
      name: "Obolon",
      directions: "",
    })))

    expect becomes_true(15s, () => tab.texts(css(".park-card h2")) == ["Podil"])
    expect not tab.is_visible("Your park")
  })
}
