import calls { Edit, Seen }
import tasks
import test_tabs { css }
import server/scenarios { TestClient }
import ./account { joined }
import ./coaching
import ./crew { new_coach, new_move, pick }
import ./guide { details_of }
import ./main { play }
import ./moves

with scenarios

fn link_count(member: TestClient) -> Int {
  member.send(Server.moves.list()).sum(move => move.lead_ups.size)
}

test "a coach links a move both ways, is told of a circle, and unlinks it" with test_tabs {
  play(() => {
    coach = new_coach()
    _ = new_move(coach, "Negative", after: [new_move(coach, "Hang")])
    _ = new_move(coach, "Muscle-up")
    tab = coach.open_tab("/moves/{new_move(coach, "Pull-up")}")
    pick(tab, "Add an easier move", "neg")
    pick(tab, "Add a harder move", "mus")
    expect tab.texts(css(".easier a")) == ["Negative"]
      and tab.texts(css(".harder a")) == ["Muscle-up"]

    pick(tab, "Add a harder move", "hang")
    expect tab.has_text(
      css("body"),
      "Hang already leads up to Pull-up, so that would make a circle.",
    )

    for name in ["Negative", "Muscle-up"] {
      tab.click("Unlink {name}")
      tab.click("Unlink")
    }

    expect tab.count(css(".easier a, .harder a")) == 0
  })
}

test "only a coach can add or remove a link" {
  play(() => {
    (coach, olha) = (new_coach(), joined("olha"))
    (hang, row) = (new_move(coach, "Hang"), new_move(coach, "Row"))
    pull_up = new_move(coach, "Pull-up", after: [hang])
    expect olha.send(Server.linking.link(row, pull_up)) fails e and e.kind is :forbidden
    expect olha.send(Server.linking.unlink(hang, pull_up)) fails e and e.kind is :forbidden

    expect not coach.send(Server.linking.link(hang, pull_up))
    expect link_count(olha) == 1
    coach.send(Server.linking.unlink(hang, pull_up))
    expect link_count(olha) == 0
  })
}

test "a link that would make a circle, or that names a removed move, is refused" {
  play(() => {
    coach = new_coach()
    hang = new_move(coach, "Hang")
    muscle_up = new_move(coach, "Muscle-up", after: [new_move(coach, "Pull-up", after: [hang])])
    expect coach.send(Server.linking.link(muscle_up, hang)) fails e
      and e.message == "Hang already leads up to Muscle-up, so that would make a circle."
    expect coach.send(Server.linking.link(hang, hang)) fails e
      and e.message == "A move can't lead up to itself."
    expect coach.send(Server.linking.link("gone", hang)) fails e
      and e.message == "That move is no longer in the guide."
  })
}

test "of two coaches who link two moves in opposite ways at once, just one succeeds" {
  play(() => {
    coaches = [new_coach(), new_coach("iryna")]
    ids = [new_move(coaches[0], "Chin-up"), new_move(coaches[0], "Pull-up")]
    simulate(only: [], () => {
      replies =
        tasks.map_index(2, i => coaches[i].post_call(Server.linking.link(ids[i], ids[1 - i])))
      expect replies.map(reply => reply.status()).sorted() == [200, 400]
    })

    expect link_count(coaches[0]) == 1
  })
}

test "editing a move keeps its links, and a lead-up can't be removed from under a harder move" {
  play(() => {
    coach = new_coach()
    hang = new_move(coach, "Hang")
    pull_up = new_move(coach, "Pull-up", after: [hang])
    renaming = Edit.of(details_of("Pull-up"), details_of("Chin-up"))
    _ = coach.send(Server.coaching.edit_move(pull_up, renaming))

    removing = Server.coaching.remove_move(hang, Seen.of(details_of("Hang")))
    expect coach.send(removing) fails e
      and e.message == "This move leads up to Chin-up. Unlink it first."
    coach.send(Server.linking.unlink(hang, pull_up))
    coach.send(removing)
  })
}

test "a refused removal names the harder moves in the order that the move's screen has them" {
  play(() => {
    coach = new_coach()
    hang = new_move(coach, "Вис")
    pull_up = new_move(coach, "Підтягування", after: [hang])
    _ = new_move(coach, "Вихід силою", after: [hang, pull_up])
    _ = new_move(coach, "Кут", after: [hang])
    expect coach.send(Server.coaching.remove_move(hang, Seen.of(details_of("Вис")))) fails e
      and e.message == "This move leads up to Кут, Підтягування, Вихід силою. Unlink it first."
  })
}
