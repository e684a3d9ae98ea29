// What the server saves, and the rules that it follows. Rows are held in memory, and each change is
// synced to a log on disk before the reply is sent.
part own_row

import time
import server/backend { User }
import server/members
import server/private_rows { Private }
import server/saved_state
import server/store
import ../share/same_name
import ./chains
import ./guide { Guide, Move }
import ./links
import ./name_order
import ./park { Park, Report, max_daily_changes, max_parks }
import ./progress { Progress }
import ./roles { Role }
import ./setups

// A form shows the message that follows each `where`.
pub type UserName = Text
  where not it.is_blank() and it.char_count() <= 100, "Enter a name of up to 100 characters."

// Names aren't unique keys, since some twins were saved before they counted as the same.
pub data MoveIndexes { name: store.Index<Text> }

pub MoveIndexes is store.Indexes<Text, Move> {
  fn add_keys(edit self, _id: Text, move: Move) { @name.add(same_name.key(move.details.name)) }
}

pub data ParkIndexes {
  name: store.Index<Text>,  // This finds a name that's taken. Its order isn't one to show.
  alphabetical: store.Index<Text>,
}

pub ParkIndexes is store.Indexes<Text, Park> {
  fn add_keys(edit self, _id: Text, saved: Park) {
    @name.add(same_name.key(saved.details.name))
    @alphabetical.add(name_order.sort_key(saved.details.name))
  }
}

pub type State {
  // By user id. Show these to others, and not email addresses.
  pub names: store.Table<Text, UserName> = store.Table(),
  pub moves: store.Table<Text, Move, store.InMemory, MoveIndexes> = store.Table(),  // by id
  pub parks: store.Table<Text, Park, store.InMemory, ParkIndexes> = store.Table(),  // by id

  // By the park's id and then the report's, so each park's are together and in order.
  pub reports: store.Table<(Text, Text), Report> = store.Table(),
  progress: store.Table<Text, Private<Progress>> = store.Table(),  // by user id

  // How many reports each user made on each UTC day. These stay when a park and its reports go.
  pub report_counts: store.Table<(Text, time.Date), Size> = store.Table(),
}

pub State is store.Tables

pub fn State.guide(self) -> Guide {
  claim every id: Text { identical(result.get(id), @moves.row(id)) }

  @moves.all().to_map()
}

// The key in `report_counts` for this change's author and day.
pub fn author_and_day(tx: saved_state.Tx) -> (Text, time.Date) { (tx.user_id, time.date(tx.now)) }

pub fn State.reports_today(self, tx: saved_state.Tx) -> Size {
  @report_counts.get(author_and_day(tx)) else 0
}

pub spec fn State.is_sound(self) -> Bool { chains.is_sound(@moves.contents()) }

fn State.has_sound_guide(self) -> Bool {
  claim result == @is_sound()

  copied = @guide()
  proof chains.copy_is_as_sound(@moves.contents(), SpecMap.of(copied))
  links.are_all_reachable(copied)
}

pub proof fn new_state_is_sound() { claim State {}.is_sound() }

pub const database = saved_state.Database<State>.new()

// Users sign in with an email address that they've shown is theirs. Their session is in a cookie.
pub const store_options: saved_state.Options = saved_state.Options {
  members: members.Options {
    token_transport: :cookie,
    names: :confirmed_emails,
    // This lets a head coach who leaves be removed by another.
    top_role: Role.head_coach.rank(),
  },
}

pub State is saved_state.Stored {
  keeps_members = true
  keeps_jobs = true
  staff_role = Role.coach.rank()  // The lowest rank for an export that takes `Staff`.

  // This runs after every change, whichever mutation, job or sign-up made it. If a rule is broken,
  // nothing is saved. state.tests breaks each one on purpose.
  fn rules(before: State, after: State, edit tx: saved_state.Tx) {
    State { names, moves, parks, reports, progress, report_counts } = after
    is_coach = tx.role >= Role.coach.rank()

    only_own_name = names.all_changes(before.names, (member_id, _, _) => member_id == tx.user_id)
    tx.guard_rule("only a coach can set someone else's name", only_own_name or is_coach)

    only_own_progress = progress.all_changes(before.progress, (member_id, _, new_row) => {
      member_id == tx.user_id and (new_row is none or new_row?.owner == member_id)
    })

    kept_progress = tx.keeps_rule("only a member can change her own ticks", only_own_progress)
    proved require kept_progress

    is_guide_unchanged = moves.all_changes(before.moves, (_, _, _) => false)
    kept_guide = tx.keeps_rule("only a coach can change the guide", is_guide_unchanged or is_coach)
    proved require kept_guide

    no_park_goes = parks.all_changes(before.parks, (_, _, new_park) => new_park is not none)
    kept_parks = tx.keeps_rule("only a coach can remove a park", no_park_goes or is_coach)
    proved require kept_parks

    parks_fit = parks.size() <= max(max_parks, before.parks.size())
    kept_room = tx.keeps_rule("no park is added to a full list", parks_fit)
    proved require kept_room

    no_twin_move = moves.all_new_values(
      before.moves,
      move => move.details.name,
      name => { moves.count_by(it => it.name, same_name.key(name)) == 1 },
    )

    no_twin_park = parks.all_new_values(
      before.parks,
      saved => saved.details.name,
      name => { parks.count_by(it => it.name, same_name.key(name)) == 1 },
    )

    tx.guard_rule("no move or park is given a name that's taken", no_twin_move and no_twin_park)

    is_reported = parks.all_changes(before.parks, (id, _, new_park) => {
      new_park is none or reports.count_under(id) > before.reports.count_under(id)
    })

    kept_reported = tx.keeps_rule("every change to a park is reported", is_reported)
    proved require kept_reported

    is_honest = reports.all_changes(before.reports, ((park_id, _), old_report, new_report) => {
      report = new_report else return not parks.has(park_id)
      old_report is none and report.author_id == tx.user_id and report.at == tx.now
    })

    kept_honest = tx.keeps_rule("a report says who and when, and lasts as its park does", is_honest)
    proved require kept_honest

    counted = after.reports_today(tx) - before.reports_today(tx)
    is_counted = counted == max(reports.size() - before.reports.size(), 0)
      and report_counts.all_changes(before.report_counts, (key, _, _) => {
        key == (tx.user_id, time.date(tx.now))
      })

    kept_counted = tx.keeps_rule("each report counts toward its author's day, for good", is_counted)
    proved require kept_counted

    is_within_limit = counted == 0 or after.reports_today(tx) <= max_daily_changes
    kept_limit = tx.keeps_rule("only a coach can pass the daily limit", is_within_limit or is_coach)
    proved require kept_limit

    // No change makes a circle or loses a lead-up, even without the guard in `invariants`.
    if not tx.skips_proof {
      proved require if before.is_sound() { after.is_sound() }
    }
  }

  // These are tested after every change too, and on the rows that a new release starts with.
  fn invariants(before: State, after: State, edit checks: saved_state.Checks) {
    is_guide_unchanged = after.moves.all_changes(before.moves, (_, _, _) => false)
    checks.guard_rule(
      "every lead-up is in the guide, and no move leads up to itself",
      is_guide_unchanged or after.has_sound_guide(),
    )

    are_usable = after.moves.all_new_values(
      before.moves,
      move => move.details,
      details => setups.are_all_usable(details),
    )

    checks.guard_rule("no setup needs everything that an earlier one needs", are_usable)

    // The first guard is strict enough, so the proof in `rules` always has a sound guide to start
    // from.
    prove if before.is_sound()
        and (every id: Text { before.moves.row(id) == after.moves.row(id) }) {
      after.is_sound()
    } by {
      chains.copy_is_as_sound(before.moves.contents(), after.moves.contents())
    }

    proved require if before.is_sound() and checks.have_passed() { after.is_sound() }
  }
}

// ## For claims

pub spec fn changes_only_guide(before: State, after: State) -> Bool {
  identical(after, State { ..before, moves: after.moves })
}

pub spec fn changes_only_move(before: State, after: State, id: Text) -> Bool {
  changes_only_guide(before, after) and every other: Text {
    other == id or identical(after.moves.row(other), before.moves.row(other))
  }
}

// Nothing has changed but that park, the reports and their counts, which `rules` ties to them.
pub spec fn changes_only_park(before: State, after: State, id: Text) -> Bool {
  after.parks.differs_only_at(before.parks, id) and identical(after, State {
    ..before,
    parks: after.parks,
    reports: after.reports,
    report_counts: after.report_counts,
  })
}
