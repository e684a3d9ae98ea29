// Small parts that show a move, or change where a member stands with it. A tick or a star shows
// what's being saved until the server replies, and goes back if that's refused.
import icons { Icon }
import ../../src/outlook { ShownMove }
import ../../src/parks { ParkLink }
import ../../src/training
import ./equipment_views { Needs }
import ./undo_tick
import ./wording

pub view TickBox(move: ShownMove) {
  live saving = Server.training.set_ticked.pending_for(move.id)

  <input
    type="checkbox"
    aria-label="I can do {move.name}"
    checked={@saving?.is_ticked else (move.standing is :ticked)}
    on.change={Server.training.set_ticked(move.id, checked)}
  />
}

pub view TickButton(move: ShownMove) {
  <button
    class="tick-button end"
    aria-label="I can do {move.name}"
    on.click={
      await Server.training.set_ticked(move.id, true)
      undo_tick.offer(move)
    }
  >
    <Icon name={icons.check}/>"I can do it"
  </button>
}

pub view Star(move: ShownMove) {
  live is_on = Server.training.set_favorite.pending_for(move.id)?.is_favorite else move.is_favorite

  <button
    class="ghost icon star"
    aria-label="Favorite {move.name}"
    aria-pressed={@is_on}
    on.click={Server.training.set_favorite(move.id, not @is_on)}
  >
    <Icon name={icons.star}/>
  </button>
}

pub view StandingBadge(move: ShownMove) {
  <span
    class="badge"
    class.primary={move.standing is :ticked}
    class.ready={move.standing is :ready}
  >
    if move.standing is :lacks_equipment {
      "Needs {wording.equipment_list(move.setups.missing).lower_ascii()}"
    } else {
      {wording.standing_label(move.standing)}
    }
  </span>
}

// Draws nothing unless her setup fits, and isn't the main one.
pub view OtherSetupAdvice(move: ShownMove) {
  note = move.setups.hers().note else return

  <Needs needs={move.setups.hers().needs}/>
  <p class="setup-note">{note}</p>
}

pub view MoveLinks(moves: [ShownMove]) {
  for i, move in moves {
    if i > 0 { ", " }
    <a href="/moves/{move.id}">{move.name}</a>
  }
}

pub view ParkLinks(parks: [ParkLink]) {
  <p class="park-links muted">
    if parks.is_empty() { "No listed park has everything for it." } else { "Possible at " }
    for i, park in parks {
      if i > 0 { ", " }
      <a href="/parks/{park.id}">{park.name}</a>
    }
  </p>
}
