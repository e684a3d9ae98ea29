// The toast that offers to undo the newest tick. It waits in a task, since the page takes a waiting
// action for a save that's under way, and warns against leaving.
import widgets/toasts
import ../../src/outlook { ShownMove }
import ../../src/training

var just_ticked: ShownMove? = none
var tick_count = 0  // This tells apart two ticks of the same move.

pub fn offer(move: ShownMove) {
  @just_ticked = move
  @tick_count += 1
}

// This goes in the layout, so that an offer outlasts the card and the screen that made it.
pub view NewestUndoOffer() {
  if @just_ticked is some(move) {
    <UndoOffer key={@tick_count} move={move} number={@tick_count}/>
  }
}

view UndoOffer(move: ShownMove, number: Int) {
  task wait_for_undo {
    on_exit(() => if @tick_count == number { @just_ticked = none })
    if await toasts.show_with_button("{move.name} is ticked.", "Undo", kind: :success) {
      Server.training.set_ticked(move.id, false)
    }
  }
}
