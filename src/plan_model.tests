// This makes a plan from a generated State, and compares it with a plain model that works
// on positions, and shares no code with it.
import ../share/equipment { Equipment }
import ./guide { Move, details_of }
import ./park { Park, ParkDetails }
import ./progress { Progress }
import ./state { empty_state }
import ./today { Plan, Swap, plan_for }

// A move's lead-ups are given by how far back in the list they are, so there are no circles.
type Distance = Int where 1 <= it <= 3
data DrawnMove { back: List<Distance>, needs_bar: Bool, needs_rope: Bool, is_ticked: Bool }
data DrawnCrew { moves: List<DrawnMove>, has_bar: Bool, has_rope: Bool }

fn DrawnCrew.lead_ups(self, at: Int) -> List<Int> {
  [1, 2, 3].filter(back => back <= at and @moves[at].back.has(back)).map(back => at - back)
}

fn DrawnCrew.suits(self, at: Int) -> Bool {
  (@has_bar or not @moves[at].needs_bar) and (@has_rope or not @moves[at].needs_rope)
}

fn DrawnCrew.is_prepared(self, at: Int) -> Bool {
  @lead_ups(at).all(easier => @moves[easier].is_ticked)
}

// How many links back from `favorite` each move is, for those that she could do here.
fn DrawnCrew.stand_ins(self, favorite: Int) -> Map<Int, Int> {
  var steps = Map<Int, Int>()
  steps[favorite] = 0
  for at in reverse 0..=favorite {
    so_far = steps.get(at) else continue
    for easier in @lead_ups(at) {
      steps[easier] = min(steps.get(easier) else @moves.size, so_far + 1)
    }
  }

  steps.retain(
    (at, _) => at != favorite and @suits(at) and (@moves[at].is_ticked or @is_prepared(at))
  )
  steps
}

fn items(has_bar: Bool, has_rope: Bool) -> List<Equipment> {
  Equipment.all.filter(item => (item is :high_bar and has_bar) or (item is :rope and has_rope))
}

// Every move is one of her favorites.
fn DrawnCrew.plan(self) -> Plan {
  var db = empty_state(), own = Progress { park_id: "park" }
  for at, move in @moves {
    details = details_of("{at}", items(move.needs_bar, move.needs_rope))
    db.moves.insert("{at}", Move { details, lead_ups: @lead_ups(at).map(easier => "{easier}") })
    _ = own.favorites.add("{at}")
    if move.is_ticked { _ = own.ticks.add("{at}") }
  }

  obolon = ParkDetails { name: "Obolon", directions: "" }
  db.parks.insert("park", Park { details: obolon, equipment: items(@has_bar, @has_rope) })
  plan_for(db, own) else panic("she has a park")
}

test "a plan agrees with the model" (crew: DrawnCrew) {
  found = crew.plan()
  expect found.favorites.size == crew.moves.size
  for at, drawn in crew.moves {
    is_next = not drawn.is_ticked and crew.is_prepared(at)
    expect found.ready.any(move => move.id == "{at}") == (is_next and crew.suits(at))
    expect found.elsewhere.any(it => it.move.id == "{at}") == (is_next and not crew.suits(at))

    favorite = found.favorites.first_where(it => it.move.id == "{at}") else panic("not listed")
    expect (favorite.advice is :equipment_missing(_)) == not crew.suits(at)
    if favorite.advice is :equipment_missing(swap) { expect_nearest(swap, crew.stand_ins(at)) }
  }
}

fn expect_nearest(swap: Swap?, stand_ins: Map<Int, Int>) {
  expect swap?.steps == stand_ins.values().min()
  offered = swap else return
  nearest = stand_ins.keys().filter(at => stand_ins[at] == offered.steps)
  expect offered.moves.filter_map(move => move.id.to_int()).sorted() == nearest.sorted()
}

test "a plan for a guide of 500 moves, all of them favorites, is still right" {
  first = DrawnMove { back: [], needs_bar: false, needs_rope: false, is_ticked: true }
  later = DrawnMove { back: [1, 2], needs_bar: true, needs_rope: false, is_ticked: false }
  moves = List.filled_by(500, at => if at == 0 { first } else { later })
  found = DrawnCrew { moves, has_bar: false, has_rope: false }.plan()
  expect found.favorites[499].advice is :equipment_missing(some(swap)) and swap.steps == 250
}
