// A park's history, in which nobody can hide what she did.
import calls { Edit, Seen }
import random
import test_tabs { css }
import server/scenarios { TestClient, becomes_true }
import ../share/equipment { Equipment }
import ./account { joined, signed_in }
import ./crew { confirm, new_coach, new_park }
import ./main { play }
import ./park { ParkDetails }
import ./park_upkeep
import ./parks
import ./people { invited }

with scenarios, test_tabs

test "a park shows its last twelve changes" {
  play(() => {
    olha = joined("olha")
    id = new_park(olha, "Obolon", [])
    for item in Equipment.all { olha.send(Server.park_upkeep.set_equipment(id, item, true)) }

    shown = olha.open_tab("/parks/{id}").texts(css(".history p"))
    expect shown.size == 12
    expect shown[0] == "olha added the rope" and shown[11] == "olha added the high bar"
  })
}

test "a rename can't be buried, or blamed on the head coach" {
  play(() => {
    olha = joined("olha", shown_as: "Head coach")
    id = new_park(olha, "Оболонь", [])
    was = ParkDetails { name: "Оболонь", directions: "" }
    renaming = Edit.of(was, ParkDetails { ..was, name: "Нивки" })
    _ = olha.send(Server.park_upkeep.edit_details(id, renaming))
    for _ in 0..24 { confirm(olha, id) }

    is_coach = each(false, true)
    tab = (if is_coach { new_coach() } else { joined("ivan") }).open_tab("/parks/{id}")
    everything = List.filled(24, Text("Head coach confirmed the list"))
      + ["Head coach changed the name from “Оболонь” to “Нивки”", "Head coach added the park"]
    for count in [12, 24, 26] {
      expect tab.texts(css(".history p")) == everything[..count]
      expect tab.texts(css(".history .email"))
        == List.filled(if is_coach { count } else { 0 }, Text("olha@example.com"))
      if count < 26 { tab.click("Show older") }
    }

    expect not tab.is_visible("Show older")
    expect tab.received_text().contains("olha@") == is_coach
  })
}

test "a coach's open history follows new changes, and loses its addresses if she's demoted" {
  play(() => {
    ((iryna, iryna_id), (olha, olha_id)) = (invited("iryna", :coach), invited("olha"))
    id = new_park(olha, "Оболонь", [])
    iryna.send(Server.people.set_disabled(olha_id, true))
    tab = iryna.open_tab("/parks/{id}")
    confirm(joined("ivan"), id)
    expect becomes_true(
      5s,
      () => tab.texts(css(".email")) == ["ivan@example.com", "olha@example.com"],
    )

    signed_in("admin").send(Server.people.set_role(iryna_id, :member))
    expect becomes_true(5s, () => tab.count(css(".email")) == 0)
    expect tab.count(css(".history p")) == 2
    expect iryna.send(Server.people.author_emails(id, 12)) fails e and e.kind is :forbidden
  })
}

// Makes a drawn change, and returns how the history should put it. `text` hasn't been used before.
fn make_change(member: TestClient, id: Str, text: Str, edit rng: random.Rng) -> Text {
  park = member.send(Server.parks.one(id))
  (was, has_rope) = (park.details, park.equipment.has(:rope))
  new_name = "the name from “{was.name}” to “{text}”"
  new_directions = "the directions from “{was.directions}” to “{text}”"
  (edited, wording) = match rng.below(5) {
    0 => (ParkDetails { ..was, name: text }, new_name)
    1 => (ParkDetails { ..was, directions: text }, new_directions)
    2 => (ParkDetails { name: text, directions: text }, "{new_name}, and {new_directions}")
    3 => {
      member.send(Server.park_upkeep.set_equipment(id, :rope, not has_rope))
      return if has_rope { "took off the rope" } else { "added the rope" }
    }
    else => {
      confirm(member, id)
      return "confirmed the list"
    }
  }

  _ = member.send(Server.park_upkeep.edit_details(id, Edit.of(was, edited)))
  "changed {wording}"
}

test "a coach can read every change to a park and who made it, however many there are" {
  set_time_limit(2m)
  play(() => {
    var rng = random.new(each(0..8))
    (coach, names) = (new_coach(), ["olha", "ivan"])
    members = names.map(name => joined(name, shown_as: "Sasha"))
    for total in [1, 12, 13, 24, 25 + rng.below(20)] {
      details = ParkDetails { name: "Park {total}", directions: "By the lake" }
      id = members[0].send(Server.park_upkeep.add(details, []))
      var lines: List<Text> = ["Sasha added the park", "olha@example.com"]
      for step in 1..total {
        who = rng.below(2)
        wording = make_change(members[who], id, "{total}.{step}", edit rng)
        lines = ["Sasha {wording}", "{names[who]}@example.com"] + lines
      }

      tab = coach.open_tab("/parks/{id}")
      for count in 12..total by 12 {
        expect tab.count(css(".history li")) == count
        tab.click("Show older")
      }

      expect tab.texts(css(".history :is(p, .email)")) == lines and not tab.is_visible("Show older")
      tab.close()
    }
  })
}
