// What to suggest to a member at a park. These are the app's main rules, as plain functions.
import ../share/equipment { Equipment }
import ./chains { leads_up_in }
import ./facts { has_a_setup }
import ./guide { Guide }
import ./links
import ./setups

// All that advice depends on. `equipment` is what the park has.
pub data Visit { guide: Guide, ticks: Set<Text>, equipment: List<Equipment> }

// Where a member stands with a move.
pub type Standing =
  | ticked
  | ready            // It's new to her, and she can try it here.
  | lacks_equipment  // She has ticked its lead-ups, but can't try it here.
  | lacks_lead_ups

fn Visit.has_equipment_for(self, id: Str) -> Bool {
  @guide.get(id) is some(move) and setups.any_fits(move.details, @equipment)
}

pub fn Visit.standing(self, id: Str) -> Standing {
  if @ticks.has(id) { return :ticked }
  if not links.lead_ups_of(@guide, id).all(easier => @ticks.has(easier)) { return :lacks_lead_ups }
  if @has_equipment_for(id) { :ready } else { :lacks_equipment }
}

pub spec fn Visit.is_ready_for(self, id: Text) -> Bool {
  @guide.get(id) is some(move)
    and not @ticks.has(id)
    and (every easier in move.lead_ups { @ticks.has(easier) })
    and has_a_setup(@equipment, move.details)
}

pub spec fn Visit.ready_count(self) -> Int {
  opaque
  @guide.keys().count(id => @is_ready_for(id))
}

// The ids of the moves to suggest as new.
pub fn Visit.ready_to_try(self) -> List<Text> {
  claim every id: Text { result.has(id) == @is_ready_for(id) }
  claim result.size == @ready_count()

  @guide.keys().filter(id => @standing(id) is :ready)
}

// She can do it here, and has ticked either it or all of its direct lead-ups.
pub spec fn Visit.suits(self, id: Text) -> Bool {
  @guide.get(id) is some(move)
    and (@ticks.has(id) or (every easier in move.lead_ups { @ticks.has(easier) }))
    and has_a_setup(@equipment, move.details)
}

// Whether a move may take a favorite's place.
fn Visit.can_offer(self, id: Str) -> Bool {
  claim result == @suits(id)

  @has_equipment_for(id) and @standing(id) is :ticked | :ready
}

// The moves that tie for nearest, each `steps` links back from a favorite.
pub data Nearest { ids: List<Text>, steps: Size }

// Looks back from a favorite one link at a time, through moves that she can't do here too.
pub fn Visit.nearest_easier(self, favorite: Text) -> Nearest? {
  spec moves = SpecMap.of(@guide)

  // What's offered leads up to the favorite, and she can do it here. No move that ties is left out.
  claim if result is some(nearest) {
    1 <= nearest.steps <= @guide.size and not nearest.ids.is_empty() and every id: Text {
      nearest.ids.has(id) == (leads_up_in(moves, id, favorite, nearest.steps) and @suits(id))
    }
  }

  // If any easier move would do, one that's at least as near is offered. A chain that's longer than
  // the guide would have to go round in a circle.
  claim every id: Text {
    every steps in 1..=@guide.size {
      if leads_up_in(moves, id, favorite, steps) and @suits(id) {
        result is some(nearest) and nearest.steps <= steps
      }
    }
  }

  var layer: List<Text> = [favorite]
  for steps in 1..=@guide.size {
    invariant every id: Text { layer.has(id) == leads_up_in(moves, id, favorite, steps - 1) }

    invariant every id: Text {
      every fewer in 1..steps { not (leads_up_in(moves, id, favorite, fewer) and @suits(id)) }
    }

    layer = links.one_step_back(@guide, layer)
    ids = layer.filter(id => @can_offer(id))
    if not ids.is_empty() { return Nearest { ids, steps } }
  }

  none
}
