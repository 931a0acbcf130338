// A half-done puzzle as it's saved in the browser, and shared by its tabs.
import storage
import ./old_puzzles
import ./rules/packing { Packing }
import ./rules/perfect { Perfect }
import ./rules/resuming { puzzle_name, resumed }
import ./rules/square { Square }
import ./shelf

// `on.other_move` runs when another tab has moved, and `on.other_pieces` if it left other pieces.
pub helper puzzle_save(garden: Perfect, on.other_move, on.other_pieces) {
  live pieces = storage.slot(
    "pieces {puzzle_name(garden)}",
    List<Square>(),
    on.outside_change: on.other_pieces(),
  )

  // Every tab's moves are counted, since those that a tab sleeps through may leave the same pieces.
  live moves = storage.slot(
    "moves {puzzle_name(garden)}",
    u32(0),
    shows_notice: false,
    on.outside_change: on.other_move(),
  )

  pub fn read_again() {
    @pieces.read_again()
    @moves.read_again()
  }

  pub fn packing() -> Packing {
    resumed(garden, @pieces.found else old_puzzles.pieces(garden))
  }

  pub fn set(packing: Packing) {
    @moves.change(it => it = it +% 1)
    if packing.is_finished() {
      shelf.mark_packed(garden)

      // A finished puzzle is scrambled again the next time that it's opened.
      @pieces.set([])
    } else {
      @pieces.set(packing.placed())
    }
  }
}
