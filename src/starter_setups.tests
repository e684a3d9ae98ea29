// The first two scenes use the data folder in old_data/before_setups/, which the release of
// saved/0003 wrote. It has the starter guide of that time, in which Dead hang was made to need a
// rope, L-sit was renamed to Кут, and Pull-up to PULL-UP. Olha and Ivan each have ticks, a favorite
// and a park.
import calls { Edit }
import tasks
import test_tabs { css }
import server/scenarios { TestClient }
import ./account { signed_in }
import ./coaching
import ./crew { new_coach, new_move }
import ./guide { details_with }
import ./main { play, play_on_saved }
import ./moves

with scenarios

const first_file: [u8] = embed "old_data/before_setups/state.0"
const second_file: [u8] = embed "old_data/before_setups/state.1"
const end_file: [u8] = embed "old_data/before_setups/state.end"
const button = "Add the starter setups"

fn today_of(name: Str) -> Text {
  parts = css("h1, .tally, main h3, .needs li, .advice, .swap a, .park-links, .setup-note")
  signed_in(name).open_tab("/").texts(parts).join(" | ")
}

// That release showed just these texts.
test "after the upgrade, every member's Today is as before" with test_tabs {
  play_on_saved(first_file, second_file, end_file, () => {
    expect today_of("olha")
      == """
        Obolon | You've ticked 5 of 46 moves. Tick what you can do | Glute bridge | No equipment |
        Knee push-up | No equipment | Plank | No equipment | Squat | No equipment | Ring row |
        Rings | PULL-UP | No high bar here | Do this instead, 2 steps easier | Australian row |
        Possible at Yard | Incline push-up | No listed park has everything for it. | No bench here |
        Support hold | Possible at Yard | No parallel bars here | PULL-UP | Possible at Yard |
        No high bar here
        """.replace("\n", " ")
    expect today_of("ivan")
      == """
        Yard | You've ticked 1 of 46 moves. Tick what you can do | Glute bridge | No equipment |
        Knee push-up | No equipment | Plank | No equipment | Support hold | Parallel bars |
        Jump squat | No equipment | Lunge | No equipment | Dead hang | No rope here |
        No easier move suits both you and this park. | No listed park has everything for it. |
        Dead hang | No listed park has everything for it. | No rope here | Incline push-up |
        No listed park has everything for it. | No bench here | Incline row |
        No listed park has everything for it. | No wall bars here
        """.replace("\n", " ")
  })
}

// Each move's details and lead-ups, by its name.
fn saved_guide(coach: TestClient) -> Map<Text, Move> {
  Map.of(coach.send(Server.moves.list()), move => {
    details = coach.send(Server.coaching.details(move.id))
    (move.name, Move { details, lead_ups: move.lead_ups })
  })
}

test "the starter setups go to just the moves that a coach hasn't made her own" with test_tabs {
  play_on_saved(first_file, second_file, end_file, () => {
    (coach, olha) = (signed_in("admin"), signed_in("olha"))
    expect not olha.open_tab("/moves").is_visible(button)
    expect olha.send(Server.starter_setups.add()) fails e and e.kind is :forbidden

    ids = Map.of(coach.send(Server.moves.list()), move => (move.name, move.id))
    was = coach.send(Server.coaching.details(ids["Tuck sit"]))
    own = MoveDetails { ..was, other_setups: [OtherSetup { id: 7, needs: [:bench], note: "Sit." }] }
    _ = coach.send(Server.coaching.edit_move(ids["Tuck sit"], Edit.of(was, own)))

    var wanted = saved_guide(coach)
    for name in [
      "Scapular pull", "Negative pull-up", "PULL-UP", "Hanging knee raise", "Incline row",
      "Incline push-up", "Australian row", "Straight bar dip", "Wall handstand",
      "Bulgarian split squat",
    ] {
      starter = starter_moves.first_where(move => move.name.equals_no_case_ascii(name))
      wanted[name].details.other_setups = starter?.other_setups else panic("no such move")
    }

    (tab, late_tab) = (coach.open_tab("/moves"), new_coach().open_tab("/moves"))
    late_tab.set_network(:late_request(5s))
    late_tab.click(button)
    tab.click(button)
    expect tab.is_visible("Added the starter setups to 10 moves.") and not tab.is_visible(button)
    expect scenarios.becomes_true(
      20s,
      () => late_tab.is_visible("Added the starter setups to 0 moves."),
    )
    scenarios.wait(30s)  // The page sent it again, and the first copy has yet to arrive.
    expect saved_guide(coach) == wanted

    pull_up = olha.send(Server.moves.one(ids["PULL-UP"])).move
    expect pull_up.standing is :ready and pull_up.is_favorite
    expect pull_up.setups.hers().needs == [:monkey_bars]
  })
}

test "they aren't offered for an empty guide or a new starter guide" with test_tabs {
  play(() => {
    tab = new_coach().open_tab("/moves")
    expect not tab.is_visible(button)
    tab.click("Load the starter guide")
    expect tab.is_visible("Dead hang") and not tab.is_visible(button)
  })
}

test "a coach is told how many moves changed, even if the reply is lost" with test_tabs {
  play(() => {
    coach = new_coach()
    _ = new_move(coach, "dead  ha\u{ad}ng", [:high_bar])
    _ = new_move(coach, "Pull-up", [:high_bar, :bench])
    _ = new_move(coach, "Chest-to-bar", [:high_bar])
    tab = coach.open_tab("/moves")
    tab.set_network(:lost_reply(1))
    tab.click(button)
    expect scenarios.becomes_true(45s, () => tab.is_visible("Added the starter setups to 1 move."))
  })
}

test "a press at the moment of another coach's edit never replaces her setup" {
  play(() => {
    (taras, iryna) = (new_coach(), new_coach("iryna"))
    id = new_move(taras, "L-sit", [:parallettes])
    (seen, own) =
      (details_with("L-sit", [:parallettes], []), details_with("L-sit", [:parallettes], [[:bench]]))
    both = [
      taras.new_call(Server.starter_setups.add()),
      iryna.new_call(Server.coaching.edit_move(id, Edit.of(seen, own))),
    ]

    var replies = List<scenarios.Reply>()
    simulate(only: [], () => { replies = tasks.map_index(2, i => both[i].send()) })
    outcome = (
      replies[0].body,
      replies[1].status(),
      taras.send(Server.moves.one(id)).move.setups.all[1].needs,
    )
    expect outcome is ("0", 200, [:bench]) | ("1", 400, [:parallel_bars])
  })
}
