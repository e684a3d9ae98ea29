// The helpers that scenes in several files share. The only others are beside what they stand for:
// - main.tests starts a server, and account.tests and people.tests sign people in.
// - guide.tests makes a move's details, and starter_guide.tests finds a starter move's note.
import calls { Seen }
import random
import test_tabs { BoundingBox, BrowserTab, open_blank_tab }
import unicode
import server/scenarios { TestClient }
import ../share/equipment { Equipment }
import ./guide { details_of }
import ./park { ParkDetails }
import ./park_upkeep
import ./parks
import ./people { invited }
import ./account { joined }
import ./coaching
import ./training
import ./moves

// ## People, moves and parks

pub fn new_coach(name: Str = "taras") -> TestClient { invited(name, :coach).0 }

// Returns the move's id.
pub fn new_move(
  coach: TestClient,
  name: Str,
  needs: [Equipment] = [],
  after: List<Text> = [],
) -> Text {
  coach.send(Server.coaching.add_move(details_of(name, needs), lead_ups: after))
}

// Returns the moves' ids, by name.
pub fn load_starter_moves(coach: TestClient) -> Map<Text, Text> {
  coach.send(Server.coaching.load_starter_guide())
  Map.of(coach.send(Server.moves.list()), move => (move.name, move.id))
}

pub fn park_named(name: Str) -> ParkDetails { ParkDetails { name, directions: "" } }

// Returns the park's id.
pub fn new_park(member: TestClient, name: Str, items: [Equipment]) -> Text {
  member.send(Server.park_upkeep.add(park_named(name), items))
}

// She goes to a new park with just these items. Returns its id.
pub fn train_at(member: TestClient, items: [Equipment]) -> Text {
  id = new_park(member, items.map(item => item.label).join(" and "), items)
  member.send(Server.training.choose_park(id))
  id
}

pub fn confirm(member: TestClient, id: Str) {
  seen = Seen.of(member.send(Server.parks.one(id)).equipment)
  member.send(Server.park_upkeep.confirm(id, seen))
}

// ## Whole crews

// Sets up a crew that has been training for a while, and returns one of its members.
pub fn seasoned_member() -> TestClient {
  (coach, olha) = (new_coach("Taras"), joined("Olha"))
  coach.send(Server.coaching.load_starter_guide())
  _ = new_park(coach, "Hydropark Kachalka", Equipment.all)
  _ = new_park(olha, "Holosiivskyi Park", [:high_bar, :bench])
  natalka = new_park(coach, "Natalka Park", [:high_bar, :low_bar, :wall_bars, :monkey_bars, :bench])
  olha.send(Server.training.choose_park(natalka))
  for move in olha.send(Server.moves.list()) {
    if move.level <= 2 { olha.send(Server.training.set_ticked(move.id, true)) }
    if move.name is "Dip" | "Pull-up" | "Ring row" | "Push-up" {
      olha.send(Server.training.set_favorite(move.id, true))
    }
  }

  olha
}

// ## The page

pub fn pick(tab: BrowserTab, field: Str, typed: Str) {
  tab.type(field, typed)
  tab.press("enter")
}

pub fn phone_of(member: TestClient, has_touch_screen: Bool) -> BrowserTab {
  member.open_tab("/", browser: "phone").close()  // This signs that browser in.
  tab = open_blank_tab(browser: "phone")
  if has_touch_screen { tab.add_touch_screen() }
  tab
}

pub fn is_inside_border(inner: BoundingBox, outer: BoundingBox) -> Bool {
  right = outer.x + outer.width - inner.x - inner.width
  bottom = outer.y + outer.height - inner.y - inner.height
  [inner.x - outer.x, inner.y - outer.y, right, bottom].all(margin => margin >= 2.0)
}

// ## Spellings

const apostrophes = "'’‘ʼ`"
const spaces = " \t\n\r\u{85}\u{a0}\u{2009}\u{2028}\u{202f}\u{2800}\u{3000}"

const invisibles =
  "\u{1}\u{7f}\u{ad}\u{34f}\u{200b}\u{200d}\u{200e}\u{202e}\u{2060}\u{3164}\u{fe0f}\u{feff}"

fn drawn_from(choices: Str, count: Int, edit rng: random.Rng) -> Text {
  all = choices.chars.list()
  List.filled_by(count, _ => "{all[rng.below(all.size)]}").join("")
}

// One of the ways in which a keyboard or a paste might give this name.
pub fn disguised(name: Str, edit rng: random.Rng) -> Text {
  var typed = drawn_from(spaces + invisibles, rng.below(3), edit rng)
  for character in unicode.nfd(name).chars {
    typed.add(match character {
      '\'' => drawn_from(apostrophes, 1, edit rng)
      ' ' => drawn_from(spaces, 1, edit rng)
        + drawn_from(spaces + invisibles, rng.below(3), edit rng)
      else => "{if rng.below(2) == 0 { character } else { unicode.upper_char(character) }}"
    })

    typed.add(drawn_from(invisibles, rng.below(2), edit rng))
  }

  typed.add(drawn_from(spaces + invisibles, rng.below(3), edit rng))
  if rng.below(2) == 0 { typed } else { unicode.nfc(typed) }
}
