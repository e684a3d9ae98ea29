import calls { Edit }
import test_tabs
import server/scenarios
import ./account { joined }
import ./coaching
import ./crew { new_coach }
import ./main { play }
import ./moves

// The note of the starter move's setup on this item.
pub fn starter_note(name: Str, item: Equipment) -> Text {
  starter = starter_moves.first_where(move => move.name == name) else panic("no such move")
  starter.other_setups.first_where(setup => setup.needs == [item])?.note else panic("no such setup")
}

test "each starter move is listed after its lead-ups" {
  for at, starter in starter_moves {
    for easier in starter.after { expect starter_moves[..at].any(move => move.name == easier) }
  }
}

test "just these starter moves have other setups, each of one item" {
  hanging: List<List<Equipment>> = [[:monkey_bars], [:rings]]
  leaning: List<List<Equipment>> = [[:low_bar], [:parallel_bars]]
  for starter in starter_moves {
    wanted: List<List<Equipment>> = match starter.name {
      "Dead hang" | "Scapular pull" | "Negative pull-up" | "Pull-up" | "Hanging knee raise" =>
        hanging
      "Incline row" | "Incline push-up" => leaning
      "Australian row" | "Straight bar dip" | "Tuck sit" | "L-sit" => [[:parallel_bars]]
      "Wall handstand" | "Bulgarian split squat" => [[:wall_bars]]
      else => []
    }

    expect starter.other_setups.map(setup => setup.needs) == wanted
  }

  expect starter_moves.count(starter => not starter.other_setups.is_empty()) == 13
}

test "a coach can load the starter guide, but only into an empty one" with scenarios, test_tabs {
  play(() => {
    coach = new_coach()
    expect not joined("olha").open_tab("/moves").is_visible("Load the starter guide")
    coach.open_tab("/moves").click("Load the starter guide")
    expect coach.send(Server.moves.list()).size == 46
    expect coach.send(Server.coaching.load_starter_guide()) fails e
      and e.message == "The guide already has moves in it."
  })
}

test "the starter guide is saved with each move's own lead-ups and setups" with scenarios {
  play(() => {
    coach = new_coach()
    coach.send(Server.coaching.load_starter_guide())
    saved = Map.of(coach.send(Server.moves.list()), move => (move.name, move))
    for starter in starter_moves {
      expect saved[starter.name].lead_ups == starter.after.map(easier => saved[easier].id)
      expect saved[starter.name].setups.all[0].needs == starter.needs

      // Each passes the checks that a coach's own would, so she can edit it.
      id = saved[starter.name].id
      details = coach.send(Server.coaching.details(id))
      expect details.other_setups == starter.other_setups
      expect coach.send(Server.coaching.edit_move(id, Edit.of(details, details))) == details
    }
  })
}
