// The toasts that offer to undo a tick. Each waits in a task, since the page takes a waiting action
// for a save that's under way, and warns against leaving.
import widgets/toasts
import ../../src/outlook { ShownMove }
import ../../src/training

var just_ticked: List<ShownMove> = []

pub fn offer(move: ShownMove) {
  if not @just_ticked.any(other => other.id == move.id) { @just_ticked.push(move) }
}

// This goes in the layout, so that an offer outlasts the card and the screen that made it.
pub view UndoOffers() {
  for move in @just_ticked { <UndoOffer move={move}/> }
}

view UndoOffer(move: ShownMove) {
  task wait_for_undo {
    on_exit(() => @just_ticked.retain(other => other.id != move.id))
    if await toasts.show_with_button("{move.name} is ticked.", "Undo", kind: :success) {
      Server.training.set_ticked(move.id, false)
    }
  }
}
