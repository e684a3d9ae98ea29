// The search on Moves, and how it treats spaces, hyphens and other ways of spelling a name.
import random
import test_tabs { BrowserTab, css }
import text_search
import unicode
import server/scenarios
import ../share/equipment { Equipment }
import ./crew { StarterCrew, disguised, load_starter_moves, new_coach, new_move }
import ./main { play }
import ./moves

with scenarios, test_tabs

fn found(tab: BrowserTab, typed: Str) -> List<Text> {
  tab.type("Search", typed)
  tab.texts(css(".results h3"))
}

test "a search finds moves of every family, by name or by equipment" {
  play(() => {
    tab = StarterCrew(park: [:high_bar]).olha.open_tab("/moves")
    expect found(tab, "NEGATIVE ") == ["Negative dip", "Negative pull-up"]
    expect found(tab, "\u{a0}Dead hang\u{a0}") == ["Dead hang"]
    expect found(tab, "parallettes") == ["Elbow lever", "Tuck sit", "L-sit"]
    tab.type("Search", "backflip")
    expect tab.is_visible("No move matches that.")
  })
}

test "a search finds a move by any one setup's equipment, and names each setup's" {
  play(() => {
    tab = StarterCrew(park: [:high_bar]).olha.open_tab("/moves")
    expect found(tab, "monkey")
      == ["Dead hang", "Scapular pull", "Hanging knee raise", "Negative pull-up", "Pull-up"]
    expect tab.texts(css(".results small"))[4] == "Pull · High bar; or Monkey bars; or Rings"
    tab.resize(360, 800)
    expect not tab.overflows_horizontally(css("html, .results small"))
    tab.type("Search", "or monkey")
    expect tab.is_visible("No move matches that.")
  })
}

test "a search ignores spaces and hyphens, though names that differ by them aren't the same" {
  play(() => {
    coach = new_coach()
    _ = load_starter_moves(coach)
    _ = new_move(coach, "Side  plank")
    tab = coach.open_tab("/moves")
    for typed in ["Side plank", "side-plank", "sideplank"] {
      expect found(tab, typed) == ["Side plank"]
    }

    for typed in ["pull up", "pullup", "pull-up"] {
      expect found(tab, typed) == ["Negative pull-up", "Pull-up"]
    }

    expect found(tab, "chest to bar") == ["Chest-to-bar"]
    on_bench = found(tab, "Sit-up bench")
    expect on_bench.has("Decline sit-up") and found(tab, "sit up bench") == on_bench
    expect new_move(coach, "Pull up") succeeds
  })
}

const words: List<Text> = ["м'яч", "край", "їх", "pull", "up", "café", "bar"]
const gaps: List<Text> = ["", " ", "-", " - ", "\u{2010}", "\u{2011}"]

// The words, with or without a space or a hyphen after each, in one of their spellings.
fn spelled(parts: [Text], edit rng: random.Rng) -> Text {
  var name = ""
  for part in parts { name.add(part + gaps[rng.below(gaps.size)]) }
  disguised(name, edit rng).replace("\n", " ").replace("\r", " ")
}

// The ids of the moves that are found, since two names may look alike.
fn found_ids(tab: BrowserTab, typed: Str, ids: [Text]) -> List<Text> {
  tab.type("Search", "")
  tab.paste("Search", typed)
  ids.filter(id => tab.count(css(".results [href='/moves/{id}']")) == 1)
}

test "however a name or equipment is saved and typed, a search finds just the moves that have it" {
  set_time_limit(2m)
  play(() => {
    var rng = random.new(each(0..4))
    coach = new_coach()
    var ids = List<Text>(), endings = List<Text>()
    for at, word in words {
      endings.push(words[rng.below(words.size)])
      ids.push(new_move(coach, spelled([word, "{at}", endings[at]], edit rng), [Equipment.all[at]]))
    }

    tab = coach.open_tab("/moves")
    for at, id in ids {
      expect found_ids(tab, spelled([words[at], "{at}", endings[at]], edit rng), ids) == [id]
      shown = tab.texts(css(".results h3"))[0]
      expect found_ids(tab, shown, ids) == [id]
      expect found_ids(
        tab,
        spelled(Equipment.all[at].label.words().map(it => Text(it)), edit rng),
        ids,
      ) == [id]
    }
  })
}

test "any piece of a saved name, as it was typed, finds that move" {
  set_time_limit(2m)
  play(() => {
    var rng = random.new(each(0..4))
    coach = new_coach()

    // The last two are spelled with letters that join up, once an invisible character is gone.
    names = words.map(word => spelled([word, word], edit rng))
      + ["и\u{ad}\u{306}", "\u{1112}\u{200b}\u{1161}"]
    ids = names.map(name => new_move(coach, name))
    saved = Map.of(coach.send(Server.moves.list()), move => (move.id, move.name))
    tab = coach.open_tab("/moves")
    for id, name in saved {
      letters = name.chars.list()
      for start in [0, rng.below(letters.size)] {
        piece = letters[start..=start + rng.below(min(3, letters.size - start))]
          .map(it => "{it}")
          .join("")
        if piece.is_blank() { continue }
        expected = ids.filter(other => text_search.contains(saved[other], unicode.trim(piece)))
        results = found_ids(tab, piece, ids)
        expect results.has(id) and expected.all(other => results.has(other))
      }
    }
  })
}

test "a hyphen alone finds every move, an accent is ignored, and an en dash matches only a hyphen" {
  play(() => {
    coach = new_coach()
    _ = load_starter_moves(coach)
    _ = new_move(coach, "Café squat")
    tab = coach.open_tab("/moves")
    expect found(tab, "-").size == 47
    expect found(tab, "cafe") == ["Café squat"]
    expect found(tab, "pull–up") == ["Negative pull-up", "Pull-up"]
    expect found(tab, "dead–hang").is_empty() and tab.is_visible("No move matches that.")
  })
}
