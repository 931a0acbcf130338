import calls { CallError }
import ./views/album_screen
import ./views/frame { Frame }
import ./views/planner
import ./views/puzzle_screen

view Lost(error: CallError) at else in Frame {
  <title>"Every Plot a Square"</title>
  <p class="empty">{error.message} " " <a href="/">"Go back to the garden."</a></p>
}
