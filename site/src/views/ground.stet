// The walled garden that a puzzle's pieces go into.
import widgets/floating { Placement }
import widgets/menus
import ../puzzle { puzzle }
import ../rules/layout { Box }
import ../rules/packing { Packing }
import ./crops { Bed }
import ./hand { hand }

// How many of the picture's units there are to one of the garden's.
pub fn drawing_scale(packing: Packing) -> F64 { 500.0 / F64(max(packing.width, packing.height)) }

// Dots that are within this many pixels of each other are too close to choose by pointing.
const finger_spread = 24.0
const mouse_spread = 12.0

pub view Ground(game: puzzle, fingers: hand) {
  // Where the pointer was last lifted. A tap's click won't do, since the browser moves that onto
  // any piece that's nearby.
  var release: PointerEvent? = none
  var menu_at = (0.0, 0.0)

  live is_pointing = not fingers.is_carrying and game.choices.is_empty()
  live scale = drawing_scale(game.packing)
  live frame = Box {
    x: 0.0,
    y: 0.0,
    width: F64(game.packing.width) * @scale,
    height: F64(game.packing.height) * @scale,
  }

  fn aim(event: PointerEvent) {
    game.aim_at(
      event.x / event.width * F64(game.packing.width),
      event.y / event.height * F64(game.packing.height),
    )
  }

  fn put_down(click: PointerEvent) {
    press = @release.take() else click
    if game.held is none { return }
    aim(press)
    @menu_at = (press.client_x, press.client_y)
    spread = if press.touch or press.pen { finger_spread } else { mouse_spread }
    game.put_down_or_ask(spread / press.width * F64(game.packing.width))
  }

  <svg
    id="ground"
    class.finished={game.packing.is_finished()}
    viewBox="0 0 {@frame.width} {@frame.height}"
    role="presentation"
    on.pointermove={if @is_pointing { aim(event) }}
    on.pointerleave={if @is_pointing { game.aim_away() }}
    on.pointerup={@release = event}
    on.click={put_down(event)}
  >
    <rect class="walls" width={@frame.width} height={@frame.height}/>
    for index, piece in game.packing.pieces key index {
      if not piece.is_placed { continue }
      <Bed
        patch={layout.scaled(piece.square, @scale)}
        side={piece.square.side}
        class="placed"
        class.lifted={game.held == index}
        role="presentation"
        on.pointerdown={fingers.grab(index, event)}
        on.click={
          // While a held piece has somewhere to go, the click is for putting that down.
          if not game.open_nooks.is_empty() or fingers.has_dragged { return }
          event.stop_propagation()
          game.take_back(index)
        }
      />
    }
    for nook in game.open_nooks key (nook.x, nook.y) {
      (x, y) = layout.scaled(nook, @scale).box.middle()
      <circle class="nook" cx={x} cy={y} r="5"/>
    }
    if game.aim is some(nook) {
      <Bed patch={layout.scaled(nook, @scale)} side={nook.side} class="aimed"/>
    }
  </svg>
  if not game.choices.is_empty() { <Choices game={game} x={@menu_at.0} y={@menu_at.1}/> }
}

// Asks which of some close dots was meant. It opens clear of the point in the window where they
// are.
view Choices(game: puzzle, x: F64, y: F64) {
  <menus.ContextMenu
    anchor={:point(x, y)}
    placement={Placement { align: :center, gap: 28 }}
    popup_label="Which gold dot?"
    on.close={game.aim_away()}
  >
    for nook in game.choices key (nook.x, nook.y) {
      <menus.MenuItem
        on.focus={game.aim_for(nook)}
        on.click={
          game.aim_for(nook)
          game.put_down()
        }
      >
        "Put it {nook.x.with_commas()} across and {nook.y.with_commas()} down"
      </menus.MenuItem>
    }
  </menus.ContextMenu>
}
