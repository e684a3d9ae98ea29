// What the saved rows say, in the words that claims use. None of this runs, and it calls none of
// the exports' helpers, so a slip in one of those can't change what a claim means.
import server/backend { User }
import ../share/equipment { Equipment }
import ../share/same_name
import ../share/shown_setups { Notes, ShownSetups }
import ./chains { Moves, leads_up }
import ./guide { MoveDetails }
import ./park { Park }
import ./progress { Progress }
import ./roles { Role }
import ./state { State }

// It's none if she hasn't chosen a park, or if hers has been removed.
pub spec fn her_park(db: State, own: Progress) -> Park? { db.parks.row(try own.park_id) }

// Having no park is like a park with nothing.
pub spec fn equipment_at(place: Park?) -> List<Equipment> { place?.equipment else [] }

// The move is in the guide, and the park has all of one of its setups.
pub spec fn is_equipped(db: State, place: Park?, id: Text) -> Bool {
  db.moves.row(id) is some(move) and has_a_setup(equipment_at(place), move.details)
}

pub spec fn has_lead_ups(db: State, own: Progress, id: Text) -> Bool {
  db.moves.row(id) is some(move) and every easier in move.lead_ups { own.ticks.has(easier) }
}

// This is the rule for suggesting a move as new.
pub spec fn is_ready(db: State, own: Progress, place: Park?, id: Text) -> Bool {
  not own.ticks.has(id) and has_lead_ups(db, own, id) and is_equipped(db, place, id)
}

// Her park has all that the move needs, and she has ticked either it or all of its direct lead-ups.
pub spec fn suits(db: State, own: Progress, id: Text) -> Bool {
  is_equipped(db, her_park(db, own), id) and (own.ticks.has(id) or has_lead_ups(db, own, id))
}

pub spec fn unticked_moves(db: State, own: Progress) -> Moves {
  db.moves.contents().filter((id, _) => not own.ticks.has(id))
}

// It leads up to the favorite, and she has ticked neither it nor any move on the way.
pub spec fn is_in_her_way(db: State, own: Progress, id: Text, favorite: Text) -> Bool {
  not own.ticks.has(id) and leads_up(unticked_moves(db, own), id, favorite)
}

// ## Setups
// Position 0 is a move's main setup, and its others follow from 1.

pub spec fn needs_at(details: MoveDetails, at: Int) -> List<Equipment> {
  details.other_setups.get(at - 1)?.needs else details.needs
}

pub spec fn is_whole(equipment: [Equipment], needs: [Equipment]) -> Bool {
  every item in needs { equipment.has(item) }
}

pub spec fn has_a_setup(equipment: [Equipment], details: MoveDetails) -> Bool {
  opaque
  is_whole(equipment, details.needs)
    or any other in details.other_setups { is_whole(equipment, other.needs) }
}

pub spec fn lacking(equipment: [Equipment], needs: [Equipment]) -> List<Equipment> {
  needs.filter(item => not equipment.has(item))
}

// Each earlier setup lacks more items than this one, and no later one lacks fewer.
pub spec fn is_her_setup(equipment: [Equipment], details: MoveDetails, at: Int) -> Bool {
  hers = lacking(equipment, needs_at(details, at)).size
  0 <= at <= details.other_setups.size and every other in 0..=details.other_setups.size {
    theirs = lacking(equipment, needs_at(details, other)).size
    if other < at { theirs > hers } else { theirs >= hers }
  }
}

// Every setup is there, hers is marked, and just its missing items are named. She gets its note
// if it fits and isn't the main one, and no other note unless they were all asked for.
pub spec fn are_shown_truly(
  shown: ShownSetups,
  details: MoveDetails,
  equipment: [Equipment],
  notes: Notes,
) -> Bool {
  opaque
  hers = needs_at(details, shown.her_position)
  is_her_setup(equipment, details, shown.her_position)
    and shown.hers() == shown.all[shown.her_position]
    and shown.missing == lacking(equipment, hers)
    and shown.all.size == details.other_setups.size + 1
    and every at in 0..shown.all.size {
      is_sent = notes is :all or (at == shown.her_position and is_whole(equipment, hers))
      shown.all[at].needs == needs_at(details, at)
        and shown.all[at].note
          == if is_sent { details.other_setups.get(at - 1)?.note } else { none }
    }
}

// Each earlier setup needs something that this one doesn't.
pub spec fn is_usable(details: MoveDetails, at: Int) -> Bool {
  every earlier in 0..at {
    any item in needs_at(details, earlier) { not needs_at(details, at).has(item) }
  }
}

pub spec fn has_usable_setups(details: MoveDetails) -> Bool {
  opaque
  every at in 1..=details.other_setups.size { is_usable(details, at) }
}

// ## Changes

pub spec fn is_coach(user: User) -> Bool { user.role >= Role.coach.rank() }
pub spec fn has_move(db: State, id: Text) -> Bool { db.moves.row(id) is not none }
pub spec fn looks_blank(text: Str) -> Bool { same_name.key(text).is_empty() }

// There are at most three others, each could be used somewhere, and each has a note and its own id.
pub spec fn may_save_setups(typed: MoveDetails) -> Bool {
  others = typed.other_setups
  others.size <= 3 and has_usable_setups(typed) and every row in 0..others.size {
    not looks_blank(others[row].note)
      and others[row].note.char_count() <= 200
      and every earlier in 0..row { others[earlier].id != others[row].id }
  }
}
