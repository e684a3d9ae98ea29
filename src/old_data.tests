// Scenes on the data folder in old_data/with_twin_names/. A scene wrote it with the release of
// saved/0002, and it has rows that can't be made any more:
// - The parks Солом'янка, whose directions were edited, Солом’янка, and one named by a soft hyphen.
// - The moves Dead hang, the same with two spaces, and one named by a soft hyphen.
// The head coach made them all, ticked the first move and chose the second park.
import test_tabs { css }
import server/scenarios
import ./account { joined, signed_in }
import ./crew { new_move, new_park, pick }
import ./main { play_on_saved }
import ./moves
import ./parks
import ./today

with scenarios, test_tabs

const first_file: [u8] = embed "old_data/with_twin_names/state.0"
const second_file: [u8] = embed "old_data/with_twin_names/state.1"
const end_file: [u8] = embed "old_data/with_twin_names/state.end"

fn play(scene: fn()) { play_on_saved(first_file, second_file, end_file, scene) }

test "parks that were saved with twin or blank names can still be chosen and corrected" {
  play(() => {
    olha = joined("olha")
    listed = olha.send(Server.parks.list())
    expect listed.map(park => park.details.name) == ["\u{ad}", "Солом'янка", "Солом’янка"]
    for park in listed {
      tab = olha.open_tab("/parks/{park.id}/edit")
      tab.type("How to find the bars", "За школою")
      tab.click("Save")
      tab.click("Rope")
      tab.click(css("button", text: "Train here"))
      tab.close()

      chosen = olha.send(Server.today.plan())?.park else panic("she has a park")
      expect chosen.id == park.id and chosen.equipment == [:high_bar, :rope]
      expect chosen.details.name == park.details.name and chosen.details.directions == "За школою"
    }

    expect new_park(olha, "Соломʼянка", []) fails e
      and e.message == "There's already a park with that name."
  })
}

test "moves that were saved with twin or blank names can still be edited and linked" {
  play(() => {
    coach = signed_in("admin")
    listed = coach.send(Server.moves.list())
    expect listed.map(move => (move.name, move.standing))
      == [("Dead  hang", :ready), ("Dead hang", :ticked), ("\u{ad}", :ready)]
    for move in listed {
      tab = coach.open_tab("/moves/{move.id}/edit")
      tab.type("Goal for a tick", "A minute")
      tab.click("Save")
      expect tab.texts(css(".goal")) == ["A minute"]
      tab.close()
    }

    for at, twin in listed[..2] {
      id = new_move(coach, "Harder {at}")
      tab = coach.open_tab("/moves/{id}")
      for _ in 0..2 {  // The second time, the other twin is the only one that's left to link.
        pick(tab, "Add an easier move", twin.name)
        expect coach.send(Server.moves.one(id)).move.lead_ups == [twin.id]
      }
    }

    expect new_move(coach, "Dead   hang") fails e
      and e.message == "The guide already has a move with that name."
  })
}

test "an edit that was recorded without its text reads as it did, and isn't a check" {
  play(() => {
    olha = joined("olha")
    id = olha.send(Server.parks.list())[1].id
    tab = olha.open_tab("/parks/{id}/edit")
    tab.type("How to find the bars", "")
    tab.click("Save")
    expect tab.texts(css(".history p")) == [
      "olha changed the directions from “Біля озера” to nothing",
      "Head coach changed the name or directions",
      "Head coach added the park",
    ]
    expect olha.send(Server.parks.one(id)).last_check?.change is some(:added)
  })
}
