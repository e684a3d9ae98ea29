// These make a plan from a generated State, and compare it with a plain model that works on
// positions, and shares no code with it.
import ../share/equipment { Equipment }
import ../share/shown_setups { ShownSetups }
import ./advice { Swap }
import ./guide { Move, details_with }
import ./park { Park, ParkDetails }
import ./progress { Progress }
import ./state { empty_state }

// A move's lead-ups are given by how far back in the list they are, so there are no circles.
type Distance = Int where 1 <= it <= 3
type Kit = [Bool; 3]  // Whether there's a high bar, rings and a rope.
type OtherKits = List<Kit> where it.size <= 3
data DrawnMove { back: List<Distance>, main: Kit, others: OtherKits, is_ticked: Bool }
data DrawnCrew { moves: List<DrawnMove>, park: Kit }

fn DrawnCrew.kits(self, at: Int) -> List<Kit> { [@moves[at].main] + @moves[at].others }

fn DrawnCrew.lacks(self, kit: Kit) -> List<Equipment> {
  items([kit[0] and not @park[0], kit[1] and not @park[1], kit[2] and not @park[2]])
}

fn DrawnCrew.lead_ups(self, at: Int) -> List<Int> {
  [1, 2, 3].filter(back => back <= at and @moves[at].back.has(back)).map(back => at - back)
}

fn DrawnCrew.suits(self, at: Int) -> Bool { @kits(at).any(kit => @lacks(kit).is_empty()) }

// It's the first that fits, or else the first that lacks one item, and so on.
fn DrawnCrew.her_setup(self, at: Int) -> Int {
  for count in 0..=3 {
    if @kits(at).find_where(kit => @lacks(kit).size == count) is some(found) { return found }
  }

  panic("no kit has more than three items")
}

fn DrawnCrew.is_prepared(self, at: Int) -> Bool {
  @lead_ups(at).all(easier => @moves[easier].is_ticked)
}

// How many links back from `favorite` each move is, for those that she could do here.
fn DrawnCrew.stand_ins(self, favorite: Int) -> Map<Int, Int> {
  var steps = Map<Int, Int>()
  steps[favorite] = 0
  for at in reverse 0..=favorite {
    so_far = steps.get(at) else continue
    for easier in @lead_ups(at) {
      steps[easier] = min(steps.get(easier) else @moves.size, so_far + 1)
    }
  }

  steps.retain(
    (at, _) => at != favorite and @suits(at) and (@moves[at].is_ticked or @is_prepared(at))
  )
  steps
}

fn DrawnCrew.levels(self) -> List<Int> {
  var levels = List<Int>()
  for at in 0..@moves.size {
    levels.push(1 + (@lead_ups(at).map(easier => levels[easier]).max() else 0))
  }

  levels
}

// It looks back through unticked moves only, for one that she's prepared for and can do here.
fn DrawnCrew.start(self, favorite: Int) -> Int? {
  var reached = Set.of(@lead_ups(favorite)), choices = List<Int>()
  for at in reverse 0..favorite {
    if not reached.has(at) or @moves[at].is_ticked { continue }
    reached.extend(@lead_ups(at))
    if @is_prepared(at) and @suits(at) { choices.push(at) }
  }

  levels = @levels()
  choices.min_by(at => (levels[at], "{at}"))
}

fn items(kit: Kit) -> List<Equipment> {
  kinds: [Equipment] = [:high_bar, :rings, :rope]
  [0, 1, 2].filter(at => kit[at]).map(at => kinds[at])
}

// Every move is one of her favorites.
fn DrawnCrew.plan(self) -> Plan {
  var db = empty_state(), own = Progress { park_id: "park" }
  for at, move in @moves {
    details = details_with("{at}", items(move.main), move.others.map(kit => items(kit)))
    db.moves.insert("{at}", Move { details, lead_ups: @lead_ups(at).map(easier => "{easier}") })
    _ = own.favorites.add("{at}")
    if move.is_ticked { _ = own.ticks.add("{at}") }
  }

  obolon = ParkDetails { name: "Obolon", directions: "" }
  db.parks.insert("park", Park { details: obolon, equipment: items(@park) })
  plan_for(db, own) else panic("she has a park")
}

test "a plan agrees with the model" (crew: DrawnCrew) { expect_agreement(crew) }

// Generated guides seldom have long ways back, so this tries every way to tick one that has them.
test "where she starts agrees with the model, whatever she has ticked and the park has" {
  (nothing, bar, rope) = ([false; 3], [true, false, false], [false, false, true])
  shape: List<(List<Distance>, Kit)> = [
    ([], bar),
    ([1], rope),
    ([], rope),
    ([1], nothing),
    ([1, 3], bar),
    ([2], nothing),
    ([1, 2], nothing),
  ]

  for park in [nothing, bar, rope, [true; 3]] {
    for ticks in 0..128 {
      moves = List.filled_by(shape.size, at => {
        (back, main) = shape[at]
        DrawnMove { back, main, others: [], is_ticked: (ticks >> at) % 2 == 1 }
      })

      expect_agreement(DrawnCrew { moves, park })
    }
  }
}

fn expect_agreement(crew: DrawnCrew) {
  found = crew.plan()
  expect found.favorites.size == crew.moves.size
  for at, drawn in crew.moves {
    is_next = not drawn.is_ticked and crew.is_prepared(at)
    expect found.ready.any(move => move.id == "{at}") == (is_next and crew.suits(at))
    expect found.elsewhere.any(it => it.move.id == "{at}") == (is_next and not crew.suits(at))

    favorite = found.favorites.first_where(it => it.move.id == "{at}") else panic("not listed")
    expect (favorite.advice is :equipment_missing(_)) == not crew.suits(at)
    if favorite.advice is :equipment_missing(swap) { expect_nearest(swap, crew.stand_ins(at)) }
    expect (favorite.advice is :lead_ups_first(_, _))
      == (crew.suits(at) and not drawn.is_ticked and not crew.is_prepared(at))
    if favorite.advice is :lead_ups_first(_, start) {
      expect start?.id == crew.start(at).map(easier => "{easier}")
      if crew.start(at) is some(easier) and start is some(shown) {
        expect_her_setup(shown.setups, crew, easier)
      }
    }

    expect favorite.parks.size == if crew.suits(at) { 1 } else { 0 }
    expect_her_setup(favorite.move.setups, crew, at)
  }
}

fn expect_her_setup(shown: ShownSetups, crew: DrawnCrew, at: Int) {
  hers = crew.her_setup(at)
  kit = crew.kits(at)[hers]
  expect shown.her_position == hers and shown.hers().needs == items(kit)
  expect shown.missing == crew.lacks(kit) and shown.fits() == crew.suits(at)
  expect (shown.hers().note else "none")
    == if hers > 0 and crew.suits(at) { "Note {hers}" } else { "none" }
}

fn expect_nearest(swap: Swap?, stand_ins: Map<Int, Int>) {
  expect swap?.steps == stand_ins.values().min()
  offered = swap else return
  nearest = stand_ins.keys().filter(at => stand_ins[at] == offered.steps)
  expect offered.moves.filter_map(move => move.id.to_int()).sorted() == nearest.sorted()
}

test "a plan for a guide of 500 moves, all of them favorites, is still right" {
  (nothing, bar, rope) = ([false; 3], [true, false, false], [false, false, true])
  first = DrawnMove { back: [], main: nothing, others: [], is_ticked: true }
  later = DrawnMove { back: [1, 2], main: bar, others: [rope], is_ticked: false }
  moves = List.filled_by(500, at => if at == 0 { first } else { later })
  found = DrawnCrew { moves, park: nothing }.plan()
  expect found.favorites[499].advice is :equipment_missing(some(swap)) and swap.steps == 250

  with_bar = DrawnCrew { moves, park: bar }.plan()
  expect with_bar.favorites[499].advice is :lead_ups_first(_, some(start)) and start.id == "1"
}
