// Where Today tells her to start on a favorite whose lead-ups come first.
import test_tabs { BrowserTab, css }
import server/scenarios { TestClient, becomes_true }
import ../share/equipment { Equipment }
import ./account { joined }
import ./crew { load_starter_moves, new_coach, new_move, new_park }
import ./linking
import ./main { play }
import ./moves
import ./starter_guide { starter_note }
import ./training

with scenarios, test_tabs

// The starter guide has just been loaded, and `ids` has its moves' ids, by name.
data Crew { coach: TestClient, olha: TestClient, ids: Map<Text, Text>, park_id: Text }

fn Crew.new(
  starred: List<Text>,
  ticked: List<Text> = [],
  park: List<Equipment> = Equipment.all,
) -> Crew {
  (coach, olha) = (new_coach(), joined("olha"))
  ids = load_starter_moves(coach)
  for name in starred { olha.send(Server.training.set_favorite(ids[name], true)) }
  olha.send(Server.training.tick_all(ticked.map(name => ids[name])))
  park_id = new_park(olha, "Obolon", park)
  olha.send(Server.training.choose_park(park_id))
  Crew { coach, olha, ids, park_id }
}

fn Crew.ticked(self) -> List<Text> {
  @olha.send(Server.moves.list()).filter(move => move.standing is :ticked).map(move => move.name)
}

fn on_card(favorite: Str, part: Str) -> Text {
  css(".favorite:has([aria-label='Favorite {favorite}']) {part}")
}

// All that the card says below its title.
fn card(tab: BrowserTab, favorite: Str) -> List<Text> {
  parts = ".advice, small, .start a, .swap a, .needs li, .setup-note, .tick-button"
  tab.texts(on_card(favorite, ":is({parts})"))
}

// These are in the order of the cards.
fn starts(tab: BrowserTab) -> List<Text> { tab.texts(css(".start a")) }

fn press(tab: BrowserTab, favorite: Str) { tab.click(on_card(favorite, ".tick-button")) }

test "a beginner presses her way from Dead hang up to Pull-up" {
  play(() => {
    crew = Crew(["Pull-up"])
    tab = crew.olha.open_tab("/")
    expect card(tab, "Pull-up") == [
      "Tick first: Negative pull-up",
      "Start with",
      "Dead hang",
      "Hold for 30 seconds",
      "I can do it",
    ]
    expect tab.attribute(css(".start a"), "href") == "/moves/{crew.ids["Dead hang"]}"

    way: List<Text> = [
      "Dead hang", "Incline row", "Australian row", "Scapular pull", "Negative pull-up",
    ]
    for name in way {
      expect starts(tab) == [name] and tab.is_visible("Tick first: Negative pull-up")
      press(tab, "Pull-up")
      expect tab.is_visible("{name} is ticked.")
    }

    expect card(tab, "Pull-up") == ["This park has all that it needs."]
    expect crew.ticked() == way
  })
}

test "what lies behind a tick doesn't hold her up, until she unticks that on another device" {
  play(() => {
    Crew { olha, .. } = Crew(["Pull-up"], ticked: ["Dead hang", "Australian row"])
    tab = olha.open_tab("/")
    expect starts(tab) == ["Scapular pull"]
    olha.open_tab("/moves?family=pull", browser: "phone").click("I can do Australian row")
    expect becomes_true(15s, () => starts(tab) == ["Incline row"])
  })
}

test "the card gives the setup of the move to start with, and the favorite's only once she's ready" {
  play(() => {
    Crew { olha, ids, .. } = Crew(["Pull-up"], park: [:rings, :parallel_bars])
    tab = olha.open_tab("/")
    expect card(tab, "Pull-up") == [
      "Tick first: Negative pull-up", "Start with", "Dead hang", "Hold for 30 seconds", "Rings",
      starter_note("Dead hang", :rings), "I can do it",
    ]

    tab.click("Pull-up")
    expect tab.is_visible(starter_note("Pull-up", :rings))
    tab.back()
    press(tab, "Pull-up")
    expect card(tab, "Pull-up") == [
      "Tick first: Negative pull-up",
      "Start with",
      "Incline row",
      "3 sets of 12",
      "Parallel bars",
      starter_note("Incline row", :parallel_bars),
      "I can do it",
    ]

    olha.send(Server.training.set_ticked(ids["Negative pull-up"], true))
    expect becomes_true(15s, () => starts(tab).is_empty())
    expect card(tab, "Pull-up")
      == ["This park has all that it needs.", "Rings", starter_note("Pull-up", :rings)]
  })
}

test "two favorites can start with the same move, and Undo puts both back" {
  play(() => {
    crew = Crew(["Dip", "Archer push-up"])
    tab = crew.olha.open_tab("/")
    expect starts(tab) == ["Incline push-up", "Incline push-up"]
    expect tab.count(css(".ready-card h3", text: "Incline push-up")) == 1

    press(tab, "Dip")
    expect starts(tab) == ["Knee push-up", "Knee push-up"]
    tab.click("Undo")
    expect starts(tab) == ["Incline push-up", "Incline push-up"] and crew.ticked().is_empty()
  })
}

test "a favorite that's ticked, ready or swapped has no move to start with" {
  play(() => {
    crew =
      Crew(["Pull-up", "Plank", "Muscle-up"], ticked: ["Pull-up"], park: [:rings, :parallel_bars])
    (tab, note) = (crew.olha.open_tab("/"), starter_note("Pull-up", :rings))
    expect card(tab, "Pull-up") == ["This park has all that it needs.", "Rings", note]
    expect card(tab, "Plank") == ["This park has all that it needs."]
    expect card(tab, "Muscle-up") == [
      "No high bar here",
      "Do this instead, 2 steps easier",
      "Pull-up",
      "3 sets of 5",
      "Rings",
      note,
    ]
  })
}

test "her open card follows a coach's links" {
  play(() => {
    Crew { coach, olha, ids, .. } = Crew(["Pull-up"])
    tab = olha.open_tab("/")
    shrug = new_move(coach, "Active shrug")
    expect becomes_true(15s, () => tab.is_visible(css(".ready-card h3", text: "Active shrug")))
    expect starts(tab) == ["Dead hang"]
    coach.send(Server.linking.link(shrug, ids["Scapular pull"]))
    expect becomes_true(15s, () => starts(tab) == ["Active shrug"])
    coach.send(Server.linking.unlink(shrug, ids["Scapular pull"]))
    expect becomes_true(15s, () => starts(tab) == ["Dead hang"])
  })
}
