// The fields where a coach picks a move or equipment by its name, and what Enter does in them.
import random
import test_tabs { BrowserTab, css }
import unicode
import server/scenarios { TestClient, wait }
import ../share/equipment { Equipment }
import ./crew { add_setup, disguised, load_starter_moves, new_coach, new_move, new_move_form, pick }
import ./linking
import ./main { play }
import ./moves
import ./coaching

with scenarios, test_tabs

const easier_field = "Add an easier move"
const harder_field = "Add a harder move"
const lead_ups_field = "Lead-ups"
const setup_field = "Equipment for other setup 1"

fn lead_ups(tab: BrowserTab) -> List<Text> { tab.texts(css(".easier a")) }

fn chips(tab: BrowserTab) -> List<Text> {
  tab.texts(css(".chip")).map(chip => chip.replace("×", "").trim())
}

// Every saved link, as the ids of its easier and its harder move.
fn saved_links(coach: TestClient) -> List<(Text, Text)> {
  coach.send(Server.moves.list())
    .flat_map(move => move.lead_ups.map(easier => (easier, move.id)))
    .sorted()
}

// It has both of the fields that a form picks in, and would be saved if it were sent.
fn form_with_setup(coach: TestClient) -> BrowserTab {
  tab = new_move_form(coach, "Wall sit")
  tab.click("Rope")
  add_setup(tab, 1, [], "Lean back.")
  tab
}

test "typing Pull-up and pressing Enter links Pull-up, and not Negative pull-up" {
  play(() => {
    coach = new_coach()
    coach.send(Server.coaching.load_starter_guide())
    tab = coach.open_tab("/moves/{new_move(coach, "Archer pull")}")
    pick(tab, easier_field, "Pull-up")
    expect lead_ups(tab) == ["Pull-up"]
  })
}

// Some of these names match others, which come first by their level or by the alphabet.
test "a whole name picks its own move, however it's typed and whatever else matches" {
  set_time_limit(2m)
  play(() => {
    coach = new_coach()
    names: List<Text> = ["Бічний вис", "Вис", "Вис на одній", "Високий вис", "Ві", "Вї"]
    var after = List<Text>()
    is_chain = each(false, true)
    for name in reverse names {
      id = new_move(coach, name, after: after)
      if is_chain { after = [id] }
    }

    for (side, field) in [("easier", easier_field), ("harder", harder_field)] {
      for at, name in names {
        tab = coach.open_tab("/moves/{new_move(coach, "{side} {at}")}")
        pick(tab, field, if side == "easier" { unicode.upper(name) } else { "{name} " })
        expect tab.texts(css(".neighbors a")) == [name]
        tab.close()
      }
    }
  })
}

test "a whole name picks its move even with another apostrophe or more space" {
  play(() => {
    coach = new_coach()
    _ = new_move(coach, "Кидок м'яча", after: [new_move(coach, "Легкий кидок  м’яча")])
    tab = coach.open_tab("/moves/{new_move(coach, "Стрибок")}")
    pick(tab, easier_field, "Кидок  м’яча")
    expect lead_ups(tab) == ["Кидок м'яча"]
  })
}

test "a linked move's whole name links nothing more, and a click still picks a longer name" {
  play(() => {
    coach = new_coach()
    tab = coach.open_tab("/moves/{load_starter_moves(coach)["Lunge"]}")
    for typed in ["Squat", " SQUAT "] {
      pick(tab, easier_field, typed)
      expect lead_ups(tab) == ["Squat"] and tab.value(easier_field) == ""
      expect tab.is_visible("Squat is already linked to Lunge.")
      tab.click("Dismiss")
    }

    tab.type(easier_field, "Squat")
    tab.click(css("[role=option]", text: "Jump squat"))
    expect lead_ups(tab) == ["Squat", "Jump squat"] and not tab.is_visible("Dismiss")
  })
}

test "the whole name of the move itself, or of one that would make a circle, is refused" {
  play(() => {
    coach = new_coach()
    ids = load_starter_moves(coach)
    before = saved_links(coach)
    circle = "so that would make a circle."
    cases: List<(Text, Text, Text, Text)> = [
      (
        "Knee push-up",
        easier_field,
        "Push-up",
        "Knee push-up already leads up to Push-up, {circle}",
      ),
      ("Lunge", harder_field, "Squat", "Squat already leads up to Lunge, {circle}"),
      ("Push-up", harder_field, "Push-up", "A move can't lead up to itself."),
    ]

    for (move, field, typed, refusal) in cases {
      tab = coach.open_tab("/moves/{ids[move]}")
      pick(tab, field, typed)
      expect saved_links(coach) == before and tab.has_text(css("body"), refusal)
      tab.close()
    }
  })
}

test "a coach is told if another has just saved the link that she typed" {
  play(() => {
    (taras, iryna) = (new_coach(), new_coach("iryna"))
    ids = load_starter_moves(taras)
    tab = taras.open_tab("/moves/{ids["Tuck sit"]}")
    tab.type(easier_field, "Push-up")
    expect iryna.send(Server.linking.link(ids["Push-up"], ids["Tuck sit"]))
    wait(each(5s, 0s))  // Her page may not have heard of it yet.
    tab.press("enter")
    expect lead_ups(tab) == ["Hollow hold", "Push-up"]
    expect tab.is_visible("Push-up is already linked to Tuck sit.")
  })
}

test "a name that's entered twice in a move's form is chosen once, and the form isn't sent" {
  play(() => {
    coach = new_coach()
    _ = load_starter_moves(coach)
    tab = form_with_setup(coach)
    for (field, typed) in [(lead_ups_field, "Squat"), (setup_field, "wall")] {
      for _ in 0..2 { pick(tab, field, typed) }
      expect tab.value(field) == ""
    }

    expect chips(tab) == ["Wall", "Squat"] and coach.send(Server.moves.list()).size == 46
    tab.click("Add the move")
    expect lead_ups(tab) == ["Squat"] and tab.texts(css(".setups .needs li")) == ["Rope", "Wall"]
  })
}

test "part of a name and Enter links the first that's offered, and a space isn't a hyphen there" {
  play(() => {
    coach = new_coach()
    tab = coach.open_tab("/moves/{load_starter_moves(coach)["Lunge"]}")
    before = saved_links(coach)
    pick(tab, easier_field, "pull up")
    expect saved_links(coach) == before and tab.value(easier_field) == "pull up"
    pick(tab, easier_field, "pull-u")
    expect lead_ups(tab) == ["Squat", "Negative pull-up"]
  })
}

test "a form's list begins with a remark where Enter would add nothing, and Down gets past it" {
  play(() => {
    coach = new_coach()
    _ = load_starter_moves(coach)
    tab = form_with_setup(coach)
    tab.click(lead_ups_field)
    expect tab.texts(css("[role=option]"))[0] == "Type a name, or pick one"
    pick(tab, lead_ups_field, "Squat")
    tab.type(lead_ups_field, "Squat")
    expect tab.texts(css("[role=option]"))
      == ["Squat is already chosen", "Jump squat", "Bulgarian split squat", "Pistol squat"]
    for key in ["down", "enter"] { tab.press(key) }
    expect chips(tab) == ["Squat", "Jump squat"]
    expect tab.address() == "/moves/new" and tab.count(css(".field-error, .form-error")) == 0
    expect coach.send(Server.moves.list()).size == 46
  })
}

test "Enter in a link field with nothing typed links nothing" {
  play(() => {
    coach = new_coach()
    tab = coach.open_tab("/moves/{load_starter_moves(coach)["Lunge"]}")
    tab.click(easier_field)
    tab.press("enter")
    tab.type(easier_field, "g")
    tab.press("backspace")
    tab.press("enter")
    pick(tab, easier_field, " ")
    expect lead_ups(tab) == ["Squat"]

    pick(tab, easier_field, "glute")
    expect lead_ups(tab) == ["Glute bridge", "Squat"]
  })
}

test "Enter in a form's emptied fields chooses nothing more, and doesn't send the form" {
  play(() => {
    coach = new_coach()
    _ = load_starter_moves(coach)
    tab = form_with_setup(coach)
    for (field, typed) in [(lead_ups_field, "Squat"), (setup_field, "wall")] {
      for _ in 0..2 { pick(tab, field, typed) }
      tab.press("enter")
      expect coach.send(Server.moves.list()).size == 46
      tab.click(field)
      tab.press("enter")
    }

    expect chips(tab) == ["Wall", "Squat"] and coach.send(Server.moves.list()).size == 46
  })
}

test "in a form, Down moves to the first entry, and removing a chip moves to none" {
  play(() => {
    tab = form_with_setup(new_coach())
    tab.focus(setup_field)
    for key in ["down", "enter", "down", "enter"] { tab.press(key) }
    pick(tab, setup_field, "wall")
    for key in ["down", "enter"] { tab.press(key) }
    expect chips(tab) == ["High bar", "Low bar", "Wall", "Parallel bars"]

    tab.click(setup_field)
    for key in ["backspace", "enter"] { tab.press(key) }
    tab.click("Remove: Wall")
    tab.press("enter")
    expect chips(tab) == ["High bar", "Low bar"] and tab.address() == "/moves/new"
  })
}

test "a lead-up that's typed but not picked stops the form" {
  play(() => {
    coach = new_coach()
    _ = new_move(coach, "Hang")
    tab = new_move_form(coach, "Pull-up", ["Hamg"])
    tab.click("Add the move")
    expect tab.is_visible("Pick that lead-up from the list, or clear it.")
    expect coach.send(Server.moves.list()).size == 1

    pick(tab, lead_ups_field, "Hang")
    tab.click("Add the move")
    expect lead_ups(tab) == ["Hang"]
  })
}

test "equipment that's typed but not picked stops the form" {
  play(() => {
    coach = new_coach()
    id = new_move(coach, "Hang", [:high_bar])
    tab = coach.open_tab("/moves/{id}/edit")
    add_setup(tab, 1, ["Rnigs"], "Feet down.")
    tab.click("Save")
    expect tab.texts(css("[aria-label='Other setup 1'] .field-error"))
      == ["Pick that equipment from the list, or clear it."]
    expect coach.send(Server.coaching.details(id)).other_setups.is_empty()

    pick(tab, setup_field, "rings")
    tab.click("Save")
    expect tab.texts(css(".setups :is(.needs li, .setup-note)"))
      == ["High bar", "Rings", "Feet down."]
  })
}

// Most of these are a part of another, so a search for one offers several.
const nested_names: List<Text> = ["м'яч", "кидок м'яча", "м'яч вис", "вис", "бічний вис", "високий"]

// Returns the ids of the moves with those names. Their order and their links are drawn.
fn drawn_guide(coach: TestClient, edit rng: random.Rng) -> Map<Text, Text> {
  var names = copy nested_names, ids = Map<Text, Text>()
  rng.shuffle(edit names)
  for name in names {
    ids[name] = new_move(coach, name, after: ids.values().filter(_ => rng.below(3) == 0))
  }

  ids
}

// Gives a name in one of its spellings, and presses Enter. The list may have been closed by then.
fn enter_somehow(tab: BrowserTab, field: Str, name: Str, edit rng: random.Rng) {
  tab.type(field, "")
  tab.paste(field, disguised(name, edit rng).replace("\n", " ").replace("\r", " "))
  if rng.below(4) == 0 { tab.press("escape") }
  tab.press(if rng.below(6) == 0 { "shift+enter" } else { "enter" })
}

fn reaches(links: [(Text, Text)], from: Str, to: Str) -> Bool {
  from == to or links.any(link => link.0 == from and reaches(links, link.1, to))
}

test "in any guide, a whole name and Enter saves that link or says why not, and saves no other" {
  set_time_limit(2m)
  play(() => {
    var rng = random.new(each(0..8))
    coach = new_coach()
    ids = drawn_guide(coach, edit rng)
    var expected = saved_links(coach)
    for _ in 0..12 {
      (shown, typed) = (nested_names[rng.below(ids.size)], nested_names[rng.below(ids.size)])
      field = if rng.below(2) == 0 { easier_field } else { harder_field }
      (easier, harder) = if field == easier_field { (typed, shown) } else { (shown, typed) }
      link = (ids[easier], ids[harder])
      var told: Text? = none
      if expected.has(link) {
        told = "{typed} is already linked to {shown}."
      } else if typed == shown {
        told = "A move can't lead up to itself."
      } else if reaches(expected, link.1, link.0) {
        told = "{harder} already leads up to {easier}, so that would make a circle."
      } else {
        expected.push(link)
      }

      tab = coach.open_tab("/moves/{ids[shown]}")
      enter_somehow(tab, field, typed, edit rng)
      expect saved_links(coach) == expected.sorted()
      expect match told {
        some(message) => tab.has_text(css("body"), message)
        none => not tab.is_visible("Dismiss")
      }

      tab.close()
    }
  })
}

test "whatever a form has chosen, a whole name and Enter leaves that one chosen, and no other" {
  set_time_limit(2m)
  play(() => {
    var rng = random.new(each(0..8))
    coach = new_coach()
    _ = drawn_guide(coach, edit rng)
    tab = form_with_setup(coach)
    var expected = Set<Text>()
    for _ in 0..24 {
      (field, name) = if rng.below(2) == 0 {
        (lead_ups_field, nested_names[rng.below(nested_names.size)])
      } else {
        (setup_field, Text(Equipment.all[rng.below(Equipment.all.size)].label))
      }

      enter_somehow(tab, field, name, edit rng)
      expected.add(name)
      expect chips(tab).sorted() == expected.keys().sorted()
      expect tab.value(field) == "" and tab.is_focused(field)
    }

    expect tab.address() == "/moves/new" and tab.count(css(".field-error, .form-error")) == 0
  })
}

// Each of these leaves nothing but white space in the field, and no entry that she has moved to.
fn fiddle(tab: BrowserTab, field: Str, edit rng: random.Rng) {
  tab.focus(field)
  if rng.below(2) == 0 {
    tab.press(if rng.below(2) == 0 { "down" } else { "up" })
  }

  match rng.below(4) {
    0 => tab.press("escape")
    1 => tab.focus(css(".brand"))
    2 => {
      tab.type(field, "в")
      tab.press("backspace")
    }
    else => tab.type(field, [" ", "   ", "\u{a0}", "\u{3000} ", "\u{ad}"][rng.below(5)])
  }

  if rng.below(2) == 0 { tab.click(field) } else { tab.focus(field) }
}

test "with nothing typed, Enter picks only an entry that she has moved to, and sends no form" {
  set_time_limit(2m)
  play(() => {
    var rng = random.new(each(0..3))
    coach = new_coach()
    for name in nested_names { _ = new_move(coach, name) }
    field = each(easier_field, harder_field, lead_ups_field, setup_field)
    is_link = field == easier_field or field == harder_field
    tab = if is_link {
      coach.open_tab("/moves/{new_move(coach, "Squat")}")
    } else {
      form_with_setup(coach)
    }

    address = tab.address()
    var expected = List<Text>()
    for _ in 0..4 {
      for _ in 0..4 {
        fiddle(tab, field, edit rng)
        tab.press(if rng.below(6) == 0 { "shift+enter" } else { "enter" })
        expect tab.address() == address and tab.count(css(".field-error, .form-error")) == 0
        expect (tab.texts(css(".neighbors a")) + chips(tab)).sorted() == expected.sorted()
      }

      fiddle(tab, field, edit rng)
      tab.press(if rng.below(2) == 0 { "down" } else { "up" })
      expected.append(tab.texts(css("[role=option][aria-selected=true]")))
      tab.press("enter")
    }

    expect expected.size == 4
    expect (tab.texts(css(".neighbors a")) + chips(tab)).sorted() == expected.sorted()
  })
}

test "a long move's name is whole in the lists that a coach picks from" {
  set_time_limit(2m)
  play(() => {
    coach = new_coach()
    for name in ["Щоденно, й".repeat(6), "Щ".repeat(60)] { _ = new_move(coach, name) }
    tab = coach.open_tab("/moves/{new_move(coach, "Squat")}")
    tab.resize(360, 740)
    for field in [easier_field, lead_ups_field] {
      if field == lead_ups_field { tab.visit("/moves/new") }
      tab.type(field, "щ")
      expect tab.count(css("[role=option]")) == 2
      expect not tab.overflows_horizontally(css("html, [role=listbox], [role=listbox] *"))
      tab.type(field, "")
    }
  })
}
