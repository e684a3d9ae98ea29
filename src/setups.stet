// The sets of equipment that a move can be done on. Position 0 is its main setup, and its others
// follow from 1.
import ../share/equipment { Equipment }
import ./facts
import ./guide { MoveDetails }

// Each setup's equipment, by position.
pub fn all(details: MoveDetails) -> List<List<Equipment>> {
  claim facts.are_setups_of(result, details)

  List.filled_by(details.other_setups.size + 1, at => {
    if at == 0 { details.needs } else { details.other_setups[at - 1].needs }
  })
}

fn has_all(equipment: [Equipment], needs: [Equipment]) -> Bool {
  needs.all(item => equipment.has(item))
}

// Whether this equipment has all of any one setup. Parts of different setups never add up.
pub fn any_fits(details: MoveDetails, equipment: [Equipment]) -> Bool {
  claim result == facts.has_a_setup(equipment, details)

  has_all(equipment, details.needs)
    or details.other_setups.any(other => has_all(equipment, other.needs))
}

pub fn missing(needs: [Equipment], equipment: [Equipment]) -> List<Equipment> {
  claim result == facts.lacking(equipment, needs)

  needs.filter(item => not equipment.has(item))
}

// The position of the first setup that fits, or else of the first that lacks the fewest items.
pub fn best(details: MoveDetails, equipment: [Equipment]) -> Size {
  claim facts.is_her_setup(equipment, details, result)
  claim facts.is_whole(equipment, facts.needs_at(details, result))
    == facts.has_a_setup(equipment, details)

  var found: Size = 0, fewest = missing(details.needs, equipment).size
  for row, other in details.other_setups {
    invariant found <= row
      and fewest == facts.lacking(equipment, facts.needs_at(details, found)).size

    // Of the setups so far, `found` is the first that lacks the fewest items.
    invariant every at in 0..=row {
      theirs = facts.lacking(equipment, facts.needs_at(details, at)).size
      if at < found { theirs > fewest } else { theirs >= fewest }
    }

    count = missing(other.needs, equipment).size
    if count < fewest { (found, fewest) = (row + 1, count) }
  }

  found
}

// An earlier setup that fits wherever the one at `later` does, so that this would never be used.
pub fn hidden_by(details: MoveDetails, later: Size) -> Size? {
  require later <= details.other_setups.size
  claim (result is none) == facts.is_usable(details, later)

  listed = all(details)
  listed[..later].find_where(earlier => has_all(listed[later], earlier))
}

pub fn are_all_usable(details: MoveDetails) -> Bool {
  claim result == facts.has_usable_setups(details)

  for at in 1..=details.other_setups.size {
    if hidden_by(details, at) is not none { return false }
  }

  true
}
