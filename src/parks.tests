import test_tabs { css }
import server/scenarios { becomes_true, wait }
import ./account { joined }
import ./crew { new_coach, new_park }
import ./main { play }
import ./park_upkeep

with scenarios, test_tabs

test "one member adds a park, another corrects it, and the first sees who did" {
  play(() => {
    olha = joined("olha").open_tab("/parks")
    expect olha.is_visible("There are no parks yet. Add the one where you train.")
    olha.click("Add a park")
    olha.type("Name", "Hydropark")
    olha.click("Rope")
    olha.click("High bar")
    olha.click("Add the park")
    expect olha.is_checked("Rope") and not olha.is_checked("Rings")

    ivan = joined("ivan").open_tab(olha.address())
    ivan.click("Rope")
    ivan.click("Rings")
    ivan.click("This list is still right")
    expect becomes_true(15s, () => olha.count(css(".history p")) == 4)
    expect olha.is_checked("Rings") and not olha.is_checked("Rope")
    expect olha.texts(css(".history p")) == [
      "ivan confirmed the list",
      "ivan added the rings",
      "ivan took off the rope",
      "olha added the park",
    ]
  })
}

test "parks are listed by name, each with its equipment and its last check" {
  play(() => {
    (olha, ivan) = (joined("olha"), joined("ivan"))
    _ = new_park(ivan, "Podil", [])
    id = new_park(olha, "Obolon", [:rope, :high_bar])
    wait(3h)

    // A new name says nothing about the equipment, so it doesn't count as a check.
    tab = ivan.open_tab("/parks/{id}/edit")
    tab.type("Name", "Natalka")
    tab.click("Save")
    tab.click("Parks")
    expect tab.texts(css(".park-card h2")) == ["Natalka", "Podil"]
    expect tab.texts(css(".park-card p")) == ["High bar, Rope", "No equipment"]
    expect tab.count(css(".park-card .equipment-picture")) == 2
    expect tab.texts(css(".last-check"))
      == ["Checked by olha, 3 hours ago", "Checked by ivan, 3 hours ago"]
  })
}

test "a correction shows at once, and goes back if it can't be saved" {
  play(() => {
    olha = joined("olha")
    tab = olha.open_tab("/parks/{new_park(olha, "Obolon", [])}")
    tab.set_network(:offline)
    tab.click("Rings")
    expect tab.is_checked("Rings") and not tab.is_checked("Rope")
    wait(1m)
    expect not tab.is_checked("Rings") and tab.has_text(css("body"), "The server can't be reached")
  })
}

test "only a coach is offered a park's removal" {
  play(() => {
    olha = joined("olha")
    editor = "/parks/{new_park(olha, "Obolon", [])}/edit"
    expect not olha.open_tab(editor).is_visible("Remove this park")

    tab = new_coach().open_tab(editor)
    tab.click("Remove this park")
    tab.click("Remove")
    expect tab.address() == "/parks" and tab.count(css(".park-card")) == 0
  })
}

test "a park shows its last twelve changes" {
  play(() => {
    olha = joined("olha")
    id = new_park(olha, "Obolon", [])
    for item in Equipment.all { olha.send(Server.park_upkeep.set_equipment(id, item, true)) }

    shown = olha.open_tab("/parks/{id}").texts(css(".history p"))
    expect shown.size == 12
    expect shown[0] == "olha added the rope" and shown[11] == "olha added the high bar"
  })
}
