// Nobody can hide what she did to a park.
import calls { Edit, Seen }
import test_tabs { css }
import server/scenarios { TestClient }
import ../share/equipment { Equipment }
import ./account { joined }
import ./crew { new_coach, new_park }
import ./main { play }
import ./park { ParkDetails }
import ./park_upkeep

with scenarios, test_tabs

fn confirm(member: TestClient, id: Str) {
  member.send(Server.park_upkeep.confirm(id, Seen.of(List<Equipment>())))
}

test "a rename can't be buried, or blamed on the head coach" {
  play(() => {
    olha = joined("olha", shown_as: "Head coach")
    id = new_park(olha, "Оболонь", [])
    was = ParkDetails { name: "Оболонь", directions: "" }
    renaming = Edit.of(was, ParkDetails { ..was, name: "Нивки" })
    _ = olha.send(Server.park_upkeep.edit_details(id, renaming))
    for _ in 0..24 { confirm(olha, id) }

    is_coach = each(false, true)
    tab = (if is_coach { new_coach() } else { joined("ivan") }).open_tab("/parks/{id}")
    everything = List.filled(24, Text("Head coach confirmed the list"))
      + ["Head coach changed the name from “Оболонь” to “Нивки”", "Head coach added the park"]
    for count in [12, 24, 26] {
      expect tab.texts(css(".history p")) == everything[..count]
      expect tab.texts(css(".history .email"))
        == List.filled(if is_coach { count } else { 0 }, Text("olha@example.com"))
      if count < 26 { tab.click("Show older") }
    }

    expect not tab.is_visible("Show older")
    expect tab.received_text().contains("olha@") == is_coach
  })
}
