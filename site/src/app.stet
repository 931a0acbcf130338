import calls { CallError }
import ./rules/album { Album }
import ./rules/packing { Packing }
import ./shelf
import ./views/album_screen
import ./views/commission_list
import ./views/commission_screen
import ./views/frame { Frame }
import ./views/planner
import ./views/puzzle_screen
import ./workbench

// Nothing removes a garden from the album but the action that offers to put it back, and only
// that action puts one in another's place.
claim never uses Album.remove except [shelf.throw_out]
claim never uses Album.put_back except [shelf.throw_out]

// A garden is only marked as packed after a puzzle has been found finished.
claim before Album.mark_packed(_, _) { Packing.is_finished returned true }

// The sketch is only edited by way of `perform`, which first catches up with any that's newer.
claim never uses workbench.save except [workbench.perform]

view Lost(error: CallError) at else in Frame {
  <title>"Every Plot a Square"</title>
  <p class="empty">{error.message} " " <a href="/">"Go back to the garden."</a></p>
}
