// The helpers that scenes in several files share. The only others are beside what they stand for:
// - main.tests starts a server, and account.tests and people.tests sign people in.
// - guide.tests makes a move's details, and starter_guide.tests finds a starter move's note.
import calls { Seen }
import random
import test_tabs { BoundingBox, BrowserTab, css, open_blank_tab }
import unicode
import server/scenarios { TestClient }
import ../share/equipment { Equipment }
import ./guide { details_of }
import ./park { ParkDetails }
import ./park_upkeep
import ./parks
import ./people { invited }
import ./account { joined }
import ./coaching
import ./training
import ./moves

// ## People, moves and parks

pub fn new_coach(name: Str = "taras") -> TestClient { invited(name, :coach).0 }

// Returns the move's id.
pub fn new_move(
  coach: TestClient,
  name: Str,
  needs: [Equipment] = [],
  after: List<Text> = [],
) -> Text {
  coach.send(Server.coaching.add_move(details_of(name, needs), lead_ups: after))
}

// Returns the moves' ids, by name.
pub fn load_starter_moves(coach: TestClient) -> Map<Text, Text> {
  coach.send(Server.coaching.load_starter_guide())
  Map.of(coach.send(Server.moves.list()), move => (move.name, move.id))
}

pub fn park_named(name: Str) -> ParkDetails { ParkDetails { name, directions: "" } }

// Returns the park's id.
pub fn new_park(member: TestClient, name: Str, items: [Equipment]) -> Text {
  member.send(Server.park_upkeep.add(park_named(name), items))
}

// She goes to a new park with just these items. Returns its id.
pub fn train_at(member: TestClient, items: [Equipment]) -> Text {
  id = new_park(member, items.map(item => item.label).join(" and "), items)
  member.send(Server.training.choose_park(id))
  id
}

pub fn ticked_by(member: TestClient) -> List<Text> {
  member.send(Server.moves.list()).filter(move => move.standing is :ticked).map(move => move.name)
}

pub fn confirm(member: TestClient, id: Str) {
  seen = Seen.of(member.send(Server.parks.one(id)).equipment)
  member.send(Server.park_upkeep.confirm(id, seen))
}

// ## Whole crews

// There are five moves and four parks, and Olha has chosen none. `ids` has them all, by name.
pub data SmallCrew { coach: TestClient, olha: TestClient, ids: Map<Text, Text> }

pub fn SmallCrew.new() -> SmallCrew {
  coach = new_coach()
  var ids = Map<Text, Text>()
  ids["Squat"] = new_move(coach, "Squat")
  ids["Hang"] = new_move(coach, "Hang", [:high_bar])
  ids["Row"] = new_move(coach, "Row", [:low_bar])
  ids["Pull-up"] = new_move(coach, "Pull-up", [:high_bar], after: [ids["Hang"], ids["Row"]])
  ids["Muscle-up"] = new_move(coach, "Muscle-up", [:high_bar, :rings], after: [ids["Pull-up"]])
  ids["Hydropark"] = new_park(coach, "Hydropark", [:high_bar, :low_bar, :rings])
  ids["Obolon"] = new_park(coach, "Obolon", [:high_bar, :low_bar])
  ids["Podil"] = new_park(coach, "Podil", [:low_bar])
  ids["Lawn"] = new_park(coach, "Lawn", [])
  SmallCrew { coach, olha: joined("olha"), ids }
}

// The starter guide has just been loaded, and Olha trains at its only park. `ids` has the moves'
// ids, by name.
pub data StarterCrew { coach: TestClient, olha: TestClient, ids: Map<Text, Text>, park_id: Text }

pub fn StarterCrew.new(
  starred: List<Text> = [],
  ticked: List<Text> = [],
  park: List<Equipment> = Equipment.all,
) -> StarterCrew {
  (coach, olha) = (new_coach(), joined("olha"))
  ids = load_starter_moves(coach)
  for name in starred { olha.send(Server.training.set_favorite(ids[name], true)) }
  olha.send(Server.training.tick_all(ticked.map(name => ids[name])))
  park_id = new_park(olha, "Obolon", park)
  olha.send(Server.training.choose_park(park_id))
  StarterCrew { coach, olha, ids, park_id }
}

// Sets up a crew that has been training for a while, and returns one of its members.
pub fn seasoned_member() -> TestClient {
  (coach, olha) = (new_coach("Taras"), joined("Olha"))
  coach.send(Server.coaching.load_starter_guide())
  _ = new_park(coach, "Hydropark Kachalka", Equipment.all)
  _ = new_park(olha, "Holosiivskyi Park", [:high_bar, :bench])
  natalka = new_park(coach, "Natalka Park", [:high_bar, :low_bar, :wall_bars, :monkey_bars, :bench])
  olha.send(Server.training.choose_park(natalka))
  for move in olha.send(Server.moves.list()) {
    if move.level <= 2 { olha.send(Server.training.set_ticked(move.id, true)) }
    if move.name is "Dip" | "Pull-up" | "Ring row" | "Push-up" {
      olha.send(Server.training.set_favorite(move.id, true))
    }
  }

  olha
}

// ## The page

pub fn pick(tab: BrowserTab, field: Str, typed: Str) {
  tab.type(field, typed)
  tab.press("enter")
}

// A new move's form that would be saved if it were sent.
pub fn new_move_form(coach: TestClient, name: Str, lead_ups: List<Text> = []) -> BrowserTab {
  tab = coach.open_tab("/moves/new")
  tab.type("Name", name)
  tab.type("Goal for a tick", "1 rep")
  for easier in lead_ups { pick(tab, "Lead-ups", easier) }
  tab
}

pub fn equipment_field(number: Int) -> Text { "Equipment for other setup {number}" }
pub fn note_field(number: Int) -> Text { "What to do differently in other setup {number}" }

pub fn add_setup(tab: BrowserTab, number: Int, items: List<Text>, note: Str) {
  tab.click("Add another setup")
  tab.type(note_field(number), note)
  for item in items { pick(tab, equipment_field(number), item) }
}

pub fn ready_names(tab: BrowserTab) -> List<Text> { tab.texts(css(".ready-card h3")) }

pub fn on_favorite_card(favorite: Str, part: Str) -> Text {
  css(".favorite:has([aria-label='Favorite {favorite}']) {part}")
}

// All that the card says below its title, apart from the parks that it names.
pub fn favorite_card(tab: BrowserTab, favorite: Str) -> List<Text> {
  parts = ".advice, small, .start a, .swap a, .badge, .needs li, .setup-note, .tick-button"
  tab.texts(on_favorite_card(favorite, ":is({parts})"))
}

pub fn phone_of(member: TestClient, has_touch_screen: Bool) -> BrowserTab {
  member.open_tab("/", browser: "phone").close()  // This signs that browser in.
  tab = open_blank_tab(browser: "phone")
  if has_touch_screen { tab.add_touch_screen() }
  tab
}

pub fn is_inside_border(inner: BoundingBox, outer: BoundingBox) -> Bool {
  right = outer.x + outer.width - inner.x - inner.width
  bottom = outer.y + outer.height - inner.y - inner.height
  [inner.x - outer.x, inner.y - outer.y, right, bottom].all(margin => margin >= 2.0)
}

// ## Spellings

const apostrophes = "'’‘ʼ`"
const spaces = " \t\n\r\u{85}\u{a0}\u{2009}\u{2028}\u{202f}\u{2800}\u{3000}"

const invisibles =
  "\u{1}\u{7f}\u{ad}\u{34f}\u{200b}\u{200d}\u{200e}\u{202e}\u{2060}\u{3164}\u{fe0f}\u{feff}"

fn drawn_from(choices: Str, count: Int, edit rng: random.Rng) -> Text {
  all = choices.chars.list()
  List.filled_by(count, _ => "{all[rng.below(all.size)]}").join("")
}

// One of the ways in which a keyboard or a paste might give this name.
pub fn disguised(name: Str, edit rng: random.Rng) -> Text {
  var typed = drawn_from(spaces + invisibles, rng.below(3), edit rng)
  for character in unicode.nfd(name).chars {
    typed.add(match character {
      '\'' => drawn_from(apostrophes, 1, edit rng)
      ' ' => drawn_from(spaces, 1, edit rng)
        + drawn_from(spaces + invisibles, rng.below(3), edit rng)
      else => "{if rng.below(2) == 0 { character } else { unicode.upper_char(character) }}"
    })

    typed.add(drawn_from(invisibles, rng.below(2), edit rng))
  }

  typed.add(drawn_from(spaces + invisibles, rng.below(3), edit rng))
  if rng.below(2) == 0 { typed } else { unicode.nfc(typed) }
}
