// How coaches give a move other setups, and what's refused.
import calls { Edit }
import tasks
import server/scenarios { TestClient }
import ../share/equipment { Equipment }
import ./account { joined }
import ./coaching
import ./crew { new_coach, new_move }
import ./guide { MoveDetails, details_of, details_with }
import ./main { play }
import ./moves

with scenarios

fn hang_with(others: List<List<Equipment>>) -> MoveDetails {
  details_with("Hang", [:high_bar], others)
}

fn with_second_note(note: Str) -> MoveDetails {
  var details = hang_with([[:rings], [:rope]])
  details.other_setups[1].note = note
  details
}

const never_used = "so it would never be used."
const note_refusal = "Other setup 2 needs a note of up to 200 characters."

test "a wrong setup is named, and nothing is saved, whether the move is new or edited" {
  play(() => {
    like_main = "Other setup 1 needs everything that the main setup needs, {never_used}"
    like_first = "Other setup 2 needs everything that other setup 1 needs, {never_used}"
    var copied = hang_with([[:rings], [:rope]])
    copied.other_setups[1].id = copied.other_setups[0].id
    refusals: List<(MoveDetails, Text)> = [
      (hang_with([[:high_bar]]), like_main),
      (hang_with([[:bench, :high_bar]]), like_main),
      (hang_with([[:rings], [:rings, :bench]]), like_first),
      (hang_with([[:rings, :rings], [:rings]]), like_first),
      (hang_with([[], []]), like_first),
      (details_with("Hang", [], [[:rings]]), like_main),
      (details_with("Hang", [], [[]]), like_main),
      (with_second_note(""), note_refusal),
      (with_second_note("   "), note_refusal),
      (with_second_note("\u{a0}\n\u{ad}"), note_refusal),
      (with_second_note("ї".repeat(201)), note_refusal),
      (
        hang_with([[:rings], [:rope], [:pole], [:wall]]),
        "Other setup 4 is one too many. A move can have up to 3.",
      ),
      (copied, "Other setup 2 has the id of an earlier one."),
    ]

    coach = new_coach()
    (id, saved) = (new_move(coach, "Row", [:low_bar]), details_of("Row", [:low_bar]))
    for (details, refusal) in refusals {
      expect coach.send(Server.coaching.add_move(details)) fails e and e.message == refusal
      expect coach.send(Server.coaching.edit_move(id, Edit.of(saved, details))) fails e
        and e.message == refusal
    }

    expect coach.send(Server.moves.list()).size == 1
    expect coach.send(Server.coaching.details(id)) == saved
  })
}

test "each setup may need less than the one before, and have a note of 200 letters" {
  play(() => {
    var details = hang_with([[:rings, :bench], [:rings], []])
    for edit setup in details.other_setups { setup.note = "ї".repeat(200) }
    coach = new_coach()
    id = coach.send(Server.coaching.add_move(details))
    expect coach.send(Server.coaching.details(id)) == details
  })
}

test "a setup's equipment is saved once each, in the usual order" {
  play(() => {
    coach = new_coach()
    id = coach.send(Server.coaching.add_move(hang_with([[:bench, :rings, :bench]])))
    expect coach.send(Server.coaching.details(id)).other_setups[0].needs == [:rings, :bench]
  })
}

test "a member's own call to change a setup is refused" {
  play(() => {
    id = new_coach().send(Server.coaching.add_move(hang_with([[:rings]])))
    change = Edit.of(hang_with([[:rings]]), hang_with([[:rope]]))
    expect joined("olha").send(Server.coaching.edit_move(id, change)) fails e
      and e.kind is :forbidden
  })
}

test "of two coaches who save setups that clash at the same moment, only one succeeds" {
  play(() => {
    (taras, iryna) = (new_coach(), new_coach("iryna"))
    (id, seen) = (new_move(taras, "Hang", [:high_bar]), hang_with([]))
    wanted = [hang_with([[:rings]]), details_of("Hang", [:rings])]
    both = [
      taras.new_call(Server.coaching.edit_move(id, Edit.of(seen, wanted[0]))),
      iryna.new_call(Server.coaching.edit_move(id, Edit.of(seen, wanted[1]))),
    ]

    var statuses = List<Int>()
    simulate(only: [], () => { statuses = tasks.map_index(2, i => both[i].send().status()) })
    expect statuses.sorted() == [200, 400]
    expect taras.send(Server.coaching.details(id)) == wanted[if statuses[0] == 200 { 0 } else { 1 }]
  })
}
