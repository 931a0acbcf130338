// A packing puzzle that's being played, with its Undo and Redo.
import random
import extra/undo
import widgets/toasts
import ./holding { holding }
import ./puzzle_save { puzzle_save }
import ./rules/packing { Packing }
import ./rules/perfect { Perfect }
import ./rules/place_one { place_one }

// Where every piece is, in the garden or in the tray.
pub data Position { packing: Packing, tray_order: List<Int> }

// Everything that can change a puzzle. A piece is put down where the hand aims it.
pub type Act = put_down | take_back(index: Int) | place_one | scramble | undo | redo

pub helper puzzle(garden: Perfect) {
  live saved = puzzle_save(garden, on.other_move: @history.clear(), on.other_pieces: catch_up())

  pub var packing = @saved.packing()
  pub var tray_order = scrambled(garden.plots())
  pub var history = undo.History<Position>.new(max_steps: Size.max_items())
  pub live hand = holding(@packing)

  // A tab that was asleep may not have been told of another's moves, which it mustn't save over or
  // undo. So it looks before it acts, and `catch_up` runs if it was behind.
  pub fn perform(act: Act) {
    @saved.read_again()
    var position = Position { packing: @packing, tray_order: @tray_order }
    match act {
      :put_down => if put_down() { end_step(position) }
      :take_back(index) => {
        @packing.take_back(index)
        end_step(position)
      }
      :place_one => {
        place_one(edit @packing, garden.solved)
        end_step(position)
      }
      :scramble => {
        @packing = Packing(garden)
        @tray_order = scrambled(garden.plots())
        end_step(position)
      }
      :undo => if @history.undo(edit position) { go_to(position) }
      :redo => if @history.redo(edit position) { go_to(position) }
    }
  }

  fn catch_up() {
    @hand.let_go()
    @history.clear()
    @packing = @saved.packing()
  }

  // Returns false if nothing went down.
  fn put_down() -> Bool {
    if @hand.held is none { return false }
    if @hand.aim is some(nook) and @packing.place_square(nook) { return true }
    toasts.show(
      "A plot has to fit snugly in a corner, and there’s none for it there.",
      duration: 3s,
    )
    false
  }

  // Whatever leaves the garden as it was is no step.
  fn end_step(take before: Position) {
    @hand.let_go()
    if @packing.placed() == before.packing.placed() { return }
    @history.record(before)
    @saved.set(@packing)
  }

  fn go_to(position: Position) {
    @hand.let_go()
    @packing = position.packing
    @tray_order = position.tray_order
    @saved.set(@packing)
  }
}

fn scrambled(count: Int) -> List<Int> {
  var order = List.filled_by(count, index => index), rng = random.new(Random.below(1_000_000_000))
  rng.shuffle(edit order)
  order
}
