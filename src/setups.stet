// The sets of equipment that a move can be done on: which is hers, and which may be saved.
// Position 0 is its main setup, and its others follow from 1.
import calls
import ../share/equipment { Equipment }
import ../share/same_name
import ../share/setup_limits { max_note_length, max_other_setups }
import ../share/shown_setups { Notes, ShownSetup, ShownSetups }
import ./facts
import ./guide { MoveDetails }

fn needs_of(details: MoveDetails, at: Size) -> read List<Equipment> {
  if at == 0 { details.needs } else { details.other_setups[at - 1].needs }
}

fn has_all(equipment: [Equipment], needs: [Equipment]) -> Bool {
  needs.all(item => equipment.has(item))
}

// Whether this equipment has all of any one setup. Parts of different setups never add up.
pub fn any_fits(details: MoveDetails, equipment: [Equipment]) -> Bool {
  claim result == facts.has_a_setup(equipment, details)

  has_all(equipment, details.needs)
    or details.other_setups.any(other => has_all(equipment, other.needs))
}

fn missing(needs: [Equipment], equipment: [Equipment]) -> List<Equipment> {
  claim result == facts.lacking(equipment, needs)

  needs.filter(item => not equipment.has(item))
}

// The position of the first setup that fits, or else of the first that lacks the fewest items.
fn best(details: MoveDetails, equipment: [Equipment]) -> Size {
  claim facts.is_her_setup(equipment, details, result)
  claim facts.is_whole(equipment, facts.needs_at(details, result))
    == facts.has_a_setup(equipment, details)

  var found: Size = 0, fewest = missing(details.needs, equipment).size
  for row, other in details.other_setups {
    invariant found <= row
      and fewest == facts.lacking(equipment, facts.needs_at(details, found)).size

    // Of the setups so far, `found` is the first that lacks the fewest items.
    invariant every at in 0..=row {
      theirs = facts.lacking(equipment, facts.needs_at(details, at)).size
      if at < found { theirs > fewest } else { theirs >= fewest }
    }

    count = missing(other.needs, equipment).size
    if count < fewest { (found, fewest) = (row + 1, count) }
  }

  found
}

pub fn show(details: MoveDetails, equipment: [Equipment], notes: Notes) -> ShownSetups {
  claim facts.are_shown_truly(result, details, equipment, notes)
  claim result.fits() == facts.has_a_setup(equipment, details)
  claim result.fits() == facts.is_whole(equipment, result.hers().needs)
  claim result.fits() or result.hers().note is none or notes is :all

  her_position = best(details, equipment)
  lacking = missing(needs_of(details, her_position), equipment)
  listed = List.filled_by(details.other_setups.size + 1, at => {
    has_note = at > 0 and (notes is :all or (at == her_position and lacking.is_empty()))
    ShownSetup {
      needs: needs_of(details, at),
      note: if has_note { details.other_setups[at - 1].note } else { none },
    }
  })

  ShownSetups { all: listed, her_position, missing: lacking }
}

// An earlier setup that fits wherever the one at `later` does, so that this would never be used.
fn hidden_by(details: MoveDetails, later: Size) -> Size? {
  require later <= details.other_setups.size
  claim (result is none) == facts.is_usable(details, later)

  for earlier in 0..later {
    if has_all(needs_of(details, later), needs_of(details, earlier)) { return earlier }
  }

  none
}

pub fn are_all_usable(details: MoveDetails) -> Bool {
  claim result == facts.has_usable_setups(details)

  for at in 1..=details.other_setups.size {
    if hidden_by(details, at) is not none { return false }
  }

  true
}

// Refuses the first of a move's other setups that can't be saved, and says why.
pub fn check(typed: MoveDetails) {
  claim succeeds == facts.may_save_setups(typed)

  for row, setup in typed.other_setups {
    (title, field) = ("Other setup {row + 1}", "other_setups[{row}]")
    if row >= max_other_setups {
      fail calls.invalid(
        "{title} is one too many. A move can have up to {max_other_setups}.",
        field: "{field}.needs",
      )
    }

    if hidden_by(typed, row + 1) is some(at) {
      earlier: Text = if at == 0 { "the main setup" } else { "other setup {at}" }
      fail calls.invalid(
        "{title} needs everything that {earlier} needs, so it would never be used.",
        field: "{field}.needs",
      )
    }

    if setup.note.char_count() > max_note_length or same_name.looks_blank(setup.note) {
      fail calls.invalid(
        "{title} needs a note of up to {max_note_length} characters.",
        field: "{field}.note",
      )
    }

    // No form sends this, and none could edit the move afterward.
    if typed.other_setups[..row].any(earlier => earlier.id == setup.id) {
      fail calls.invalid("{title} has the id of an earlier one.")
    }
  }
}
