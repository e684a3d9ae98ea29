// How the search on Moves treats spaces, hyphens and other ways of spelling a name.
import test_tabs { BrowserTab, css }
import server/scenarios
import ./crew { load_starter_moves, new_coach, new_move }
import ./main { play }

with scenarios, test_tabs

fn found(tab: BrowserTab, typed: Str) -> List<Text> {
  tab.type("Search", typed)
  tab.texts(css(".results h3"))
}

test "a search ignores spaces and hyphens, though names that differ by them aren't the same" {
  play(() => {
    coach = new_coach()
    _ = load_starter_moves(coach)
    _ = new_move(coach, "Side  plank")
    tab = coach.open_tab("/moves")
    for typed in ["Side plank", "side-plank", "sideplank"] {
      expect found(tab, typed) == ["Side plank"]
    }

    for typed in ["pull up", "pullup", "pull-up"] {
      expect found(tab, typed) == ["Negative pull-up", "Pull-up"]
    }

    expect found(tab, "chest to bar") == ["Chest-to-bar"]
    on_bench = found(tab, "Sit-up bench")
    expect on_bench.has("Decline sit-up") and found(tab, "sit up bench") == on_bench
    expect new_move(coach, "Pull up") succeeds
  })
}
