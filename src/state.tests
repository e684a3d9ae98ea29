// These tests break each rule in `State.rules` on purpose. The mutations never do, so nothing else
// would notice if a rule were weakened or removed.
import ../share/equipment { Equipment }
import ./guide { details_with, move_named }

const obolon = Park { details: park.ParkDetails { name: "Obolon", directions: "" }, equipment: [] }

fn report_by(author_id: Str, at: Moment = Moment.epoch()) -> Report {
  Report { author_id, at, change: :confirmed }
}

const today = time.date(Moment.epoch())

// Saves a report as a change of Olha's would, whatever the report says.
fn add_report(edit db: State, park_id: Str, report: Report) {
  db.reports.insert((park_id, "2"), report)
  db.report_counts.put(("olha", today), 1)
}

pub fn empty_state() -> State { State {} }

fn sample_state() -> State {
  var sample = State {}
  sample.moves.insert("hang", move_named("Hang"))
  sample.moves.insert("row", move_named("Row"))
  sample.moves.insert("pull-up", move_named("Pull-up", after: ["hang"]))
  sample.parks.insert("obolon", obolon)
  sample.reports.insert(("obolon", "1"), report_by("ivan"))
  sample.report_counts.insert(("ivan", today), 99)
  sample.progress.insert("olha", Private("olha", Progress {}))
  sample
}

fn is_allowed(user_id: Str, role: Role, make_edit: fn(edit State)) -> Bool {
  before = sample_state()
  var after = copy before, tx = saved_state.fake_tx(user_id, Moment.epoch(), role.rank())
  make_edit(edit after)
  saved_state.run_rules(before, after, edit tx)
  tx.broken_rule is none
}

fn takes_a_coach(make_edit: fn(edit State)) -> Bool {
  is_allowed("taras", :coach, make_edit) and not is_allowed("taras", :member, make_edit)
}

test "only a coach can set someone else's name" {
  expect is_allowed("olha", :member, db => db.names.put("olha", "Olha"))
  expect takes_a_coach(db => db.names.put("olha", "Olha"))
}

test "only a coach can add, edit or remove a move" {
  expect takes_a_coach(db => db.moves.put("squat", move_named("Squat")))
  expect takes_a_coach(db => db.moves.put("hang", move_named("Dead hang")))
  expect takes_a_coach(db => db.moves.remove("row"))
}

test "only a coach can add or remove a link" {
  expect takes_a_coach(db => db.moves.put("pull-up", move_named("Pull-up", after: ["hang", "row"])))
  expect takes_a_coach(db => db.moves.put("pull-up", move_named("Pull-up")))
}

fn hang_with(others: List<List<Equipment>>) -> Move {
  Move { details: details_with("Hang", [:high_bar], others) }
}

test "only a coach can give a move a setup, and not even she one that would never be used" {
  expect takes_a_coach(db => db.moves.put("hang", hang_with([[:rings]])))
  expect not is_allowed("taras", :coach, db => db.moves.put("hang", hang_with([[:high_bar]])))
  expect not is_allowed("taras", :coach, db => db.moves.put("hang", hang_with([[], [:rope]])))
}

test "not even a coach can make a circle, or remove a lead-up" {
  circular = move_named("Hang", after: ["pull-up"])
  expect not is_allowed("taras", :coach, db => db.moves.put("hang", circular))
  expect not is_allowed("taras", :coach, db => db.moves.remove("hang"))
}

test "a park changes only with a report that says truly who changed it, and when" {
  expect is_change_allowed(report_by("olha"))
  expect not is_change_allowed(none)
  expect not is_change_allowed(report_by("ivan"))
  expect not is_change_allowed(report_by("olha", Moment.epoch() + 1h))
}

fn is_change_allowed(report: Report?) -> Bool {
  is_allowed("olha", :member, db => {
    db.parks.put("obolon", Park { ..obolon, equipment: [:rope] })
    if report is some(added) { add_report(edit db, "obolon", added) }
  })
}

test "a report can't be rewritten, and goes only when a coach removes its park" {
  expect not is_allowed("taras", :coach, db => db.reports.put(("obolon", "1"), report_by("taras")))
  expect not is_allowed("taras", :coach, db => db.reports.remove(("obolon", "1")))
  expect takes_a_coach(db => {
    db.parks.remove("obolon")
    db.reports.remove(("obolon", "1"))
  })
}

test "not even a head coach can add, change or remove someone else's ticks" {
  ticked = Progress { ticks: Set<Text>.of(["hang"]) }
  expect is_allowed("olha", :member, db => db.progress.put("olha", Private("olha", ticked)))
  expect not is_allowed("olha", :member, db => db.progress.put("olha", Private("ivan", ticked)))

  (member_id, owner) = (each("olha", "ivan"), each("olha", "ivan", "taras"))
  expect not is_allowed(
    "taras",
    :head_coach,
    db => db.progress.put(member_id, Private(owner, ticked)),
  )
  expect not is_allowed("taras", :head_coach, db => db.progress.remove("olha"))
}

test "the store itself refuses a second move or park whose name counts as the same" {
  for (name, is_free) in [(" HANG", false), ("Ha\u{ad}ng", false), ("Dead hang", true)] {
    for id in ["other", "row"] {
      expect is_allowed("taras", :coach, db => db.moves.put(id, move_named(name))) == is_free
    }
  }

  details = park.ParkDetails { name: each("obolon ", "Obo\u{ad}lon"), directions: "" }
  for (id, is_free) in [("other", false), ("obolon", true)] {
    expect is_free == is_allowed("olha", :member, db => {
      db.parks.put(id, Park { ..obolon, details })
      add_report(edit db, id, report_by("olha"))
    })
  }
}

test "no park is added to a full list, but one that's already too long doesn't stop other changes" {
  (count, adds_one) = (each(499, 500, 501), each(false, true))
  var before = State {}, tx = saved_state.fake_tx("olha", Moment.epoch(), Role.member.rank())
  for number in 0..count {
    details = park.ParkDetails { name: "Park {number}", directions: "" }
    before.parks.insert("{number}", Park { ..obolon, details })
  }

  var after = copy before
  after.names.put("olha", "Olha")
  if adds_one {
    after.parks.insert("obolon", obolon)
    add_report(edit after, "obolon", report_by("olha"))
  }

  saved_state.run_rules(before, after, edit tx)
  expect (tx.broken_rule is none) == (count < 500 or not adds_one)
}

fn may_ivan_report(role: Role, reports: Int, new_count: Size) -> Bool {
  is_allowed("ivan", role, db => {
    for number in 0..reports {
      db.reports.insert(("obolon", "2{number}"), report_by("ivan"))
    }

    db.report_counts.put(("ivan", today), new_count)
  })
}

test "every report is counted for good, and only a coach's count passes 100" {
  expect may_ivan_report(:member, 1, 100) and not may_ivan_report(:member, 2, 101)
  expect may_ivan_report(:coach, 2, 101)
  expect not may_ivan_report(:member, 1, 99) and not may_ivan_report(:member, 2, 100)
  expect not may_ivan_report(:member, 0, 0)
  expect not is_allowed("taras", :coach, db => db.report_counts.remove(("ivan", today)))
}
