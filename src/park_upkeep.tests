import tasks
import server/scenarios { anonymous }
import ./account { joined }
import ./crew { new_coach, new_park }
import ./main { play }
import ./parks

with scenarios

const hydropark = ParkDetails { name: "Hydropark", directions: "" }

test "members who correct one park at the same time all have their say" {
  play(() => {
    members = ["olha", "ivan", "lesia"].map(name => joined(name))
    id = new_park(members[0], "Hydropark", [:high_bar, :rope])
    corrections: List<(Equipment, Bool)> = [(:rings, true), (:rope, false), (:rings, true)]
    simulate(only: [], () => {
      _ = tasks.map_index(3, i => {
        (item, is_there) = corrections[i]
        members[i].post_call(Server.park_upkeep.set_equipment(id, item, is_there))
      })
    })

    expect members[0].send(Server.parks.one(id)).equipment == [:high_bar, :rings]
    expect members[0].send(Server.parks.history(id)).reports.size == 3
  })
}

test "nobody vouches for a list, or edits a name, that has changed since they saw it" {
  play(() => {
    (olha, ivan) = (joined("olha"), joined("ivan"))
    id = new_park(olha, "Hydropark", [:rope])
    renaming = Edit.of(hydropark, ParkDetails { ..hydropark, name: "Kachalka" })
    ivan.send(Server.park_upkeep.set_equipment(id, :rope, false))
    _ = ivan.send(Server.park_upkeep.edit_details(id, renaming))

    seen: List<Equipment> = [:rope]
    expect olha.send(Server.park_upkeep.confirm(id, Seen.of(seen))) fails e
      and e.code == "changed_elsewhere"
    expect olha.send(Server.park_upkeep.edit_details(id, renaming)) fails e
      and e.code == "changed_elsewhere"
  })
}

test "a visitor can't add a park, and a member can't add one twice or remove one" {
  play(() => {
    olha = joined("olha")
    id = new_park(olha, "Hydropark", [])
    expect new_park(anonymous(), "Obolon", []) fails e and e.kind is :signed_out
    expect new_park(olha, " hydropark", []) fails e
      and e.message == "There's already a park with that name."

    removing = Server.park_upkeep.remove(id, Seen.of(hydropark))
    expect olha.send(removing) fails e and e.message == "Only a coach can remove a park."
    new_coach().send(removing)
    expect olha.send(Server.parks.history(id)).reports.is_empty()
    expect olha.send(Server.park_upkeep.set_equipment(id, :rope, true)) fails e
      and e.message == "That park is no longer listed."
  })
}

test "a park is added once, even if the server crashes or its disk fails" {
  play(() => {
    olha = joined("olha")
    same_call = olha.with_header("idempotency-key", "first-park")
    _ = simulate(() => same_call.post_call(Server.park_upkeep.add(hydropark, [:rope])))
    id = same_call.send(Server.park_upkeep.add(hydropark, [:rope]))
    expect olha.send(Server.parks.list()).size == 1
    expect olha.send(Server.parks.history(id)).reports.size == 1
  })
}

test "a crew can list 500 parks and no more, and a full list can still be kept correct" {
  set_time_limit(2m)
  play(() => {
    (coach, olha) = (new_coach(), joined("olha"))
    id = new_park(olha, "Hydropark", [])
    for number in 2..=500 { _ = new_park(coach, "Park {number}", []) }
    expect new_park(olha, "Obolon", []) fails e
      and e.message == "There's only room for 500 parks. Ask a coach to remove one."

    olha.send(Server.park_upkeep.set_equipment(id, :rope, true))
    coach.send(Server.park_upkeep.remove(id, Seen.of(hydropark)))
    _ = new_park(olha, "Obolon", [])
    expect olha.send(Server.parks.list()).size == 500
  })
}
