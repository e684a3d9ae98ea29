// Anyone below a coach may make 100 recorded changes to parks in a UTC day.
import calls { Edit, Seen }
import tasks
import test_tabs
import server/scenarios { TestClient, kill, move_clock, start, stored_rows }
import ./account { joined }
import ./crew { confirm, new_coach, new_move, new_park, park_named }
import ./main { play }
import ./park_upkeep
import ./training

with scenarios

const refusal = "You've made 100 changes to parks today. Try again tomorrow, or ask a coach."

fn rename(member: TestClient, id: Str, was: Str, name: Str) {
  _ = member.send(Server.park_upkeep.edit_details(id, Edit.of(park_named(was), park_named(name))))
}

// `id` is Obolon's.
fn expect_all_refused(member: TestClient, id: Str) {
  before = (stored_rows(table: "parks"), stored_rows(table: "reports"))
  expect confirm(member, id) fails e and e.message == refusal
  expect member.send(Server.park_upkeep.set_equipment(id, :rope, true)) fails e
    and e.message == refusal
  expect rename(member, id, "Obolon", "Nyvky") fails e and e.message == refusal
  expect new_park(member, "Nyvky", []) fails e and e.message == refusal
  expect (stored_rows(table: "parks"), stored_rows(table: "reports")) == before
}

test "after 100 changes, a member can't change a park until midnight UTC" with test_tabs {
  set_time_limit(2m)
  play(() => {
    (coach, olha) = (new_coach(), joined("olha"))
    (podil, obolon) = (new_park(olha, "Podil", []), new_park(olha, "Obolon", []))
    for _ in 0..98 { confirm(olha, podil) }
    expect_all_refused(olha, obolon)
    coach.send(Server.park_upkeep.remove(podil, Seen.of(park_named("Podil"))))
    expect_all_refused(olha, obolon)
    kill()
    start([])
    expect_all_refused(olha, obolon)

    tab = olha.open_tab("/parks/{obolon}")
    tab.click("Rope")
    expect tab.screen().contains(refusal) and not tab.is_checked("Rope")
    tab.close()

    squat = new_move(coach, "Squat")
    expect olha.send(Server.training.set_ticked(squat, true)) succeeds
    expect olha.send(Server.training.set_favorite(squat, true)) succeeds
    expect olha.send(Server.training.choose_park(obolon)) succeeds
    expect confirm(joined("ivan"), obolon) succeeds
    for _ in 0..101 { expect confirm(coach, obolon) succeeds }

    move_clock(14h + 59m)  // A scene starts just after 09:00.
    expect_all_refused(olha, obolon)
    move_clock(1m)
    expect confirm(olha, obolon) succeeds
  })
}

test "each kind of change counts, but not one that's refused or records nothing" {
  set_time_limit(2m)
  play(() => {
    olha = joined("olha")
    id = new_park(olha, "Park 0", [])
    for round in 0..33 {
      expect new_park(olha, "Park {round}", []) fails e and e.field == "name"
      rename(olha, id, "Park {round}", "Park {round} ")
      olha.send(Server.park_upkeep.set_equipment(id, :rope, false))

      rename(olha, id, "Park {round}", if round < 32 { "Park {round + 1}" } else { "Obolon" })
      olha.send(Server.park_upkeep.set_equipment(id, :rings, round % 2 == 0))
      confirm(olha, id)
    }

    expect_all_refused(olha, id)
    expect rename(olha, id, "Obolon", "Obolon") succeeds
    expect olha.send(Server.park_upkeep.set_equipment(id, :rope, false)) succeeds
  })
}

test "of several changes that she sends at once, only one can be her hundredth" {
  set_time_limit(2m)
  play(() => {
    olha = joined("olha")
    for number in 0..99 { _ = new_park(olha, "Park {number}", []) }
    simulate(only: [], () => {
      replies =
        tasks.map_index(3, i => olha.post_call(Server.park_upkeep.add(park_named("Last {i}"), [])))
      expect replies.map(reply => reply.status()).sorted() == [200, 403, 403]
    })
  })
}
