// The walled garden that a puzzle's pieces go into.
import ../puzzle { puzzle }
import ../rules/layout { Box }
import ../rules/packing { Packing }
import ./crops { Bed }
import ./hand { hand }

// How many of the picture's units there are to one of the garden's.
pub fn drawing_scale(packing: Packing) -> F64 { 500.0 / F64(max(packing.width, packing.height)) }

pub view Ground(game: puzzle, fingers: hand) {
  live scale = drawing_scale(game.packing)
  live frame = Box {
    x: 0.0,
    y: 0.0,
    width: F64(game.packing.width) * @scale,
    height: F64(game.packing.height) * @scale,
  }

  fn aim(event: PointerEvent) {
    game.aim_at(
      event.x / event.width * F64(game.packing.width),
      event.y / event.height * F64(game.packing.height),
    )
  }

  <svg
    id="ground"
    class.finished={game.packing.is_finished()}
    viewBox="0 0 {@frame.width} {@frame.height}"
    role="presentation"
    on.pointermove={if not fingers.is_carrying { aim(event) }}
    on.pointerleave={if not fingers.is_carrying { game.aim_away() }}
    on.click={
      if game.held is none { return }
      aim(event)
      game.put_down()
    }
  >
    <rect class="walls" width={@frame.width} height={@frame.height}/>
    for index, piece in game.packing.pieces key index {
      if not piece.is_placed { continue }
      <Bed
        patch={layout.scaled(piece.square, @scale)}
        side={piece.square.side}
        class="placed"
        class.lifted={game.held == index}
        role="presentation"
        on.pointerdown={fingers.grab(index, event)}
        on.click={
          // While a held piece has somewhere to go, the click is for putting that down.
          if not game.open_nooks.is_empty() or fingers.has_dragged { return }
          event.stop_propagation()
          game.take_back(index)
        }
      />
    }
    for nook in game.open_nooks key (nook.x, nook.y) {
      (x, y) = layout.scaled(nook, @scale).box.middle()
      <circle class="nook" cx={x} cy={y} r="5"/>
    }
    if game.aim is some(nook) {
      <Bed patch={layout.scaled(nook, @scale)} side={nook.side} class="aimed"/>
    }
  </svg>
}
