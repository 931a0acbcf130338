// Aiming the held piece and putting it down, by pointing, by the keys, or from a menu where the
// gold dots are too close together to point at.
import browser
import page
import widgets/floating { Placement }
import widgets/menus
import ../puzzle { puzzle }
import ../rules/nooks
import ../rules/square { Square }
import ./scale { Ruler }

// Dots that are within this many pixels of each other are too close to choose by pointing.
const finger_spread = 24.0
const mouse_spread = 12.0

// Asks which of some close dots was meant by a press at this point in the window.
pub data Menu { dots: List<Square>, x: F64, y: F64 }

pub helper aiming(game: puzzle) {
  // While it's open, it has the pointer and the keys to itself.
  pub var menu: Menu? = none

  // Where the pointer was last lifted. A tap's click won't do, since the browser moves that onto
  // any piece that's nearby.
  var last_lift: PointerEvent? = none

  // The menu is about the piece in the hand, and goes when that does.
  task follow_hand {
    restart on game.hand.held

    @menu = none
  }

  pub fn hover(event: PointerEvent) {
    if @menu is none { point_at(event) }
  }

  pub fn leave() {
    if @menu is none { game.hand.aim_away() }
  }

  pub fn lift(event: PointerEvent) { @last_lift = event }

  pub fn click(event: PointerEvent) {
    press = @last_lift.take() else event
    if game.hand.held is none { return }
    point_at(press)
    dots = close_dots(press)
    if dots.size > 1 {
      @menu = Menu { dots, x: press.client_x, y: press.client_y }
    } else {
      game.perform(:put_down)
    }
  }

  pub fn steer(event: KeyboardEvent) {
    if game.hand.held is none or @menu is not none { return }
    match event.key {
      "ArrowRight" | "ArrowDown" => game.hand.step_aim(1)
      "ArrowLeft" | "ArrowUp" => game.hand.step_aim(-1)
      "Enter" if game.hand.aim is not none and not is_on_another_control() =>
        game.perform(:put_down)
      "Escape" => game.hand.let_go()
      else => return
    }

    event.prevent_default()
  }

  pub fn close_menu() {
    @menu = none
    game.hand.aim_away()
  }

  fn point_at(event: PointerEvent) {
    ruler = Ruler(game.packing, event.width)
    game.hand.aim_near(ruler.units(event.x), ruler.units(event.y))
  }

  // The aimed dot, and any that this pointer can't tell from it.
  fn close_dots(press: PointerEvent) -> List<Square> {
    aimed = game.hand.aim else return []
    spread = if press.touch or press.pen { finger_spread } else { mouse_spread }
    nooks.close_to(game.hand.open_nooks, aimed, Ruler(game.packing, press.width).units(spread))
  }
}

// Whether the focus is on a button or a link other than the held piece's own.
fn is_on_another_control() -> Bool {
  page.exists(`:is(button, a):focus:not(.piece[aria-pressed="true"])`)
}

// It opens clear of the dots that it asks about.
pub view DotMenu(game: puzzle, aimer: aiming) {
  if aimer.menu is some(menu) {
    <menus.ContextMenu
      anchor={:point(menu.x, menu.y)}
      placement={Placement { align: :center, gap: 28 }}
      popup_label="Which gold dot?"
      on.close={aimer.close_menu()}
    >
      for dot in menu.dots key (dot.x, dot.y) {
        <menus.MenuItem
          on.focus={game.hand.aim_at(dot)}
          on.click={
            game.hand.aim_at(dot)
            game.perform(:put_down)
          }
        >
          "Put it {dot.x.with_commas()} across and {dot.y.with_commas()} down"
        </menus.MenuItem>
      }
    </menus.ContextMenu>
  }
}
