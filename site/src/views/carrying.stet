// Dragging a puzzle's pieces, by mouse, pen or finger.
import page
import extra/sortable/dragging
import ../puzzle { puzzle }
import ./scale { Ruler }

pub helper carrying(game: puzzle) {
  live drag = dragging.drag<Int>(
    on.lift: lift(value),
    on.follow: follow(),
    on.drop: drop(),
    on.cancel: game.hand.let_go(),
  )

  pub live pointer = @drag.pointer
  pub live is_carrying = @drag.is_lifted

  // The ground is measured whenever a drag moves.
  pub var pixels_per_unit = 1.0

  // A drag that ends on the piece where it began is followed by a click, which has to be ignored.
  pub var has_dragged = false

  pub fn grab(index: Int, event: PointerEvent) {
    @has_dragged = false
    @drag.begin(index, event.handle, on_handle: true)
  }

  fn lift(index: Int) {
    @has_dragged = true
    game.hand.hold(index)
  }

  fn follow() {
    match point_in_garden() {
      some((x, y)) => game.hand.aim_near(x, y)
      none => game.hand.aim_away()
    }
  }

  // A piece that's dropped outside the garden goes back to the tray.
  fn drop() {
    index = game.hand.held else return
    follow()
    if point_in_garden() is none {
      game.perform(:take_back(index))
    } else {
      game.perform(:put_down)
    }

    game.hand.let_go()
  }

  // A pointer that's just over a wall still counts, or small pieces would be hard to put by one.
  fn point_in_garden() -> (F64, F64)? {
    ground = try page.rect("#ground")
    ruler = Ruler(game.packing, ground.width)
    @pixels_per_unit = ruler.pixels_per_unit
    (x, y) = (@drag.pointer.x - ground.x, @drag.pointer.y - ground.y)
    if not (-slack <= x <= ground.width + slack and -slack <= y <= ground.height + slack) {
      return none
    }

    (ruler.units(x), ruler.units(y))
  }
}

const slack = 20.0
