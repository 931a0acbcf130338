// A packing puzzle that's being played, and the piece that's in the player's hand.
import random
import storage
import extra/undo
import widgets/toasts
import ./old_puzzles
import ./rules/nooks
import ./rules/packing { Packing }
import ./rules/perfect { Perfect }
import ./rules/place_one
import ./rules/resuming { puzzle_name, resumed }
import ./rules/square { Square }
import ./shelf

// Where every piece is, in the garden or in the tray.
pub data Position { packing: Packing, tray_order: List<Int> }

pub helper puzzle(garden: Perfect) {
  live saved =
    storage.slot("pieces {puzzle_name(garden)}", List<Square>(), on.outside_change: catch_up())

  // Every tab's moves are counted, since those that a tab sleeps through may leave the same pieces.
  live moves = storage.slot(
    "moves {puzzle_name(garden)}",
    u32(0),
    shows_notice: false,
    on.outside_change: @history.clear(),
  )

  pub var packing = saved_packing()
  pub var tray_order = scrambled(garden.plots())
  pub var history = undo.History<Position>.new(max_steps: Size.max_items())

  // A piece that's held stays where it was until it's put down, so letting go changes nothing.
  pub var held: Int? = none
  pub var aim: Square? = none

  // The nooks that the player is being asked to choose from, if any.
  pub var choices: List<Square> = []

  pub live open_nooks: List<Square> = if @held is some(index) {
    nooks.nooks(@packing, index)
  } else {
    []
  }

  pub fn hold(index: Int) {
    @held = index
    aim_away()
  }

  pub fn let_go() {
    @held = none
    aim_away()
  }

  // The point is in the garden's own units.
  pub fn aim_at(x: F64, y: F64) { @aim = nooks.nook_near(@packing, @open_nooks, x, y) }

  pub fn aim_for(nook: Square) { @aim = nook }

  pub fn aim_away() {
    @aim = none
    @choices = []
  }

  // Moves the aim to the next nook if `step` is 1, or to the one before if it's -1.
  pub fn step_aim(step: Int) {
    if @open_nooks.is_empty() { return }
    at = @open_nooks.find_where(nook => nook == @aim) else (if step > 0 { -1 } else { 0 })
    @aim = @open_nooks[(at + step).floor_mod(@open_nooks.size)]
  }

  pub fn put_down() {
    before = latest()
    if @held is none { return }
    if @aim is some(nook) and @packing.place_square(nook) {
      end_step(before)
    } else {
      toasts.show(
        "A plot has to fit snugly in a corner, and there’s none for it there.",
        duration: 3s,
      )
    }
  }

  // A pointer can't tell apart nooks that are within `spread` of each other, so it's asked which.
  pub fn put_down_or_ask(spread: F64) {
    close = if @aim is some(nook) { nooks.close_to(@open_nooks, nook, spread) } else { [] }
    if close.size > 1 { @choices = close } else { put_down() }
  }

  pub fn take_back(index: Int) {
    before = latest()
    @packing.take_back(index)
    end_step(before)
  }

  pub fn place_one() {
    before = latest()
    place_one.place_one(edit @packing, garden.solved)
    end_step(before)
  }

  pub fn scramble() {
    before = latest()
    @packing = Packing(garden)
    @tray_order = scrambled(garden.plots())
    end_step(before)
  }

  pub fn go_back() {
    var position = latest()
    if @history.undo(edit position) { go_to(position) }
  }

  pub fn go_forward() {
    var position = latest()
    if @history.redo(edit position) { go_to(position) }
  }

  // A tab that was asleep isn't told of another's moves, so each move begins by looking for them.
  fn latest() -> Position {
    @saved.read_again()
    @moves.read_again()
    Position { packing: @packing, tray_order: @tray_order }
  }

  // Another tab has made a move, which this one mustn't save over or undo.
  fn catch_up() {
    let_go()
    @history.clear()
    @packing = saved_packing()
  }

  fn saved_packing() -> Packing {
    resumed(garden, @saved.found else old_puzzles.pieces(garden))
  }

  // Whatever leaves the garden as it was is no step.
  fn end_step(take before: Position) {
    let_go()
    if @packing.placed() == before.packing.placed() { return }
    @history.record(before)
    save()
  }

  fn go_to(position: Position) {
    let_go()
    @packing = position.packing
    @tray_order = position.tray_order
    save()
  }

  fn save() {
    @moves.change(it => it = it +% 1)
    if @packing.is_finished() {
      shelf.mark_packed(garden)

      // A finished puzzle is scrambled again the next time that it's opened.
      @saved.set([])
    } else {
      @saved.set(@packing.placed())
    }
  }
}

fn scrambled(count: Int) -> List<Int> {
  var order = List.filled_by(count, index => index), rng = random.new(Random.below(1_000_000_000))
  rng.shuffle(edit order)
  order
}
