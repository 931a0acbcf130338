// The piece that's in the player's hand, and the nook that it's aimed at. It stays where it was
// until it's put down, so nothing here changes the garden.
import ./rules/nooks
import ./rules/packing { Packing }
import ./rules/square { Square }

pub helper holding(packing: Packing) {
  pub var held: Int? = none
  pub var aim: Square? = none

  pub live open_nooks: List<Square> = if @held is some(index) {
    nooks.nooks(packing, index)
  } else {
    []
  }

  pub fn hold(index: Int) {
    @held = index
    aim_away()
  }

  pub fn let_go() {
    @held = none
    aim_away()
  }

  // The point is in the garden's own units.
  pub fn aim_near(x: F64, y: F64) { @aim = nooks.nook_near(packing, @open_nooks, x, y) }

  pub fn aim_at(nook: Square) { @aim = nook }

  pub fn aim_away() { @aim = none }

  // Moves the aim to the next nook if `step` is 1, or to the one before if it's -1.
  pub fn step_aim(step: Int) {
    if @open_nooks.is_empty() { return }
    at = @open_nooks.find_where(nook => nook == @aim) else (if step > 0 { -1 } else { 0 })
    @aim = @open_nooks[(at + step).floor_mod(@open_nooks.size)]
  }
}
