// Where a member stands with each move at a park, and so which moves are suggested as new.
import ../share/equipment { Equipment }
import ./facts { has_a_setup }
import ./guide { Guide }
import ./links
import ./setups

// `equipment` is what the park has.
pub data Visit { guide: Guide, ticks: Set<Text>, equipment: List<Equipment> }

// Where a member stands with a move.
pub type Standing =
  | ticked
  | ready            // It's new to her, and she can try it here.
  | lacks_equipment  // She has ticked its lead-ups, but can't try it here.
  | lacks_lead_ups

fn Visit.has_equipment_for(self, id: Str) -> Bool {
  @guide.get(id) is some(move) and setups.any_fits(move.details, @equipment)
}

pub fn Visit.standing(self, id: Str) -> Standing {
  if @ticks.has(id) { return :ticked }
  if not links.lead_ups_of(@guide, id).all(easier => @ticks.has(easier)) { return :lacks_lead_ups }
  if @has_equipment_for(id) { :ready } else { :lacks_equipment }
}

pub spec fn Visit.is_ready_for(self, id: Text) -> Bool {
  @guide.get(id) is some(move)
    and not @ticks.has(id)
    and (every easier in move.lead_ups { @ticks.has(easier) })
    and has_a_setup(@equipment, move.details)
}

// The ids of the moves to suggest as new.
pub fn Visit.ready_to_try(self) -> List<Text> {
  claim every id: Text { result.has(id) == @is_ready_for(id) }
  claim result.size == @guide.keys().count(id => @is_ready_for(id))

  @guide.keys().filter(id => @standing(id) is :ready)
}

// She can do it here, and has ticked either it or all of its direct lead-ups.
pub spec fn Visit.suits(self, id: Text) -> Bool {
  @guide.get(id) is some(move)
    and (@ticks.has(id) or (every easier in move.lead_ups { @ticks.has(easier) }))
    and has_a_setup(@equipment, move.details)
}

// Whether a move may take a favorite's place.
pub fn Visit.can_offer(self, id: Str) -> Bool {
  claim result == @suits(id)

  @has_equipment_for(id) and @standing(id) is :ticked | :ready
}
