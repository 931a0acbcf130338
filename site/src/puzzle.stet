// A packing puzzle that's being played, and the piece that's in the player's hand.
import random
import storage
import widgets/toasts
import ./rules/nooks
import ./rules/packing { Packing }
import ./rules/perfect { Perfect }
import ./rules/square { Square }
import ./shelf

pub helper puzzle(garden: Perfect) {
  live saved = storage.slot("puzzle {garden.code()}", List<Square>(), on.outside_change: catch_up())

  pub var packing = resumed(garden, @saved.value)
  pub var tray_order = scrambled(garden.plots())

  // A piece that's held stays where it was until it's put down, so letting go changes nothing.
  pub var held: Int? = none
  pub var aim: Square? = none

  pub live open_nooks: List<Square> = if @held is some(index) {
    nooks.nooks(@packing, index)
  } else {
    []
  }

  pub fn hold(index: Int) {
    @held = index
    @aim = none
  }

  pub fn let_go() {
    @held = none
    @aim = none
  }

  // The point is in the garden's own units.
  pub fn aim_at(x: F64, y: F64) { @aim = nooks.nook_near(@packing, @open_nooks, x, y) }

  pub fn aim_away() { @aim = none }

  // Moves the aim to the next nook if `step` is 1, or to the one before if it's -1.
  pub fn step_aim(step: Int) {
    if @open_nooks.is_empty() { return }
    at = @open_nooks.find_where(nook => nook == @aim) else (if step > 0 { -1 } else { 0 })
    @aim = @open_nooks[(at + step).floor_mod(@open_nooks.size)]
  }

  pub fn put_down() {
    @saved.read_again()
    if @held is none { return }
    if @aim is some(nook) and nooks.put_down(edit @packing, nook) {
      settle()
    } else {
      toasts.show(
        "A plot has to fit snugly in a corner, and there’s none for it there.",
        duration: 3s,
      )
    }
  }

  pub fn take_back(index: Int) {
    @saved.read_again()
    @packing.take_back(index)
    settle()
  }

  pub fn place_one() {
    @saved.read_again()
    nooks.place_one(edit @packing, garden.solved)
    settle()
  }

  pub fn scramble() {
    @packing = Packing(garden)
    @tray_order = scrambled(garden.plots())
    settle()
  }

  // Another tab has made a move, which this one mustn't save over. A tab that was asleep isn't
  // told, so each move begins by reading the slot again.
  fn catch_up() {
    let_go()
    @packing = resumed(garden, @saved.value)
  }

  fn settle() {
    let_go()
    if @packing.is_finished() {
      shelf.mark_packed(garden)

      // A finished puzzle is scrambled again the next time that it's opened.
      @saved.set([])
    } else {
      @saved.set(@packing.placed())
    }
  }
}

// Saved pieces are put down by the usual rules, so any that don't fit are left in the tray.
fn resumed(garden: Perfect, placed: [Square]) -> Packing {
  var packing = Packing(garden)
  for square in placed { _ = nooks.put_down(edit packing, square) }
  packing
}

fn scrambled(count: Int) -> List<Int> {
  var order = List.filled_by(count, index => index), rng = random.new(Random.below(1_000_000_000))
  rng.shuffle(edit order)
  order
}
