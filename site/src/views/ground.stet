// The walled garden that a puzzle's pieces go into.
import ../puzzle { puzzle }
import ../rules/layout { Box }
import ./aiming { DotMenu, aiming }
import ./carrying { carrying }
import ./crops { Bed }
import ./scale { drawing_scale }

pub view Ground(game: puzzle, carrier: carrying, aimer: aiming) {
  live scale = drawing_scale(game.packing)
  live frame = Box {
    x: 0.0,
    y: 0.0,
    width: F64(game.packing.width) * @scale,
    height: F64(game.packing.height) * @scale,
  }

  <svg
    id="ground"
    class.finished={game.packing.is_finished()}
    viewBox="0 0 {@frame.width} {@frame.height}"
    role="presentation"
    on.pointermove={if not carrier.is_carrying { aimer.hover(event) }}
    on.pointerleave={if not carrier.is_carrying { aimer.leave() }}
    on.pointerup={aimer.lift(event)}
    on.click={aimer.click(event)}
  >
    <rect class="walls" width={@frame.width} height={@frame.height}/>
    for index, piece in game.packing.pieces key index {
      if not piece.is_placed { continue }
      <Bed
        patch={layout.scaled(piece.square, @scale)}
        side={piece.square.side}
        class="placed"
        class.lifted={game.hand.held == index}
        role="presentation"
        on.pointerdown={carrier.grab(index, event)}
        on.click={
          // While a held piece has somewhere to go, the click is for putting that down.
          if not game.hand.open_nooks.is_empty() or carrier.has_dragged { return }
          event.stop_propagation()
          game.perform(:take_back(index))
        }
      />
    }
    for nook in game.hand.open_nooks key (nook.x, nook.y) {
      (x, y) = layout.scaled(nook, @scale).box.middle()
      <circle class="nook" cx={x} cy={y} r="5"/>
    }
    if game.hand.aim is some(nook) {
      <Bed patch={layout.scaled(nook, @scale)} side={nook.side} class="aimed"/>
    }
  </svg>
  <DotMenu game={game} aimer={aimer}/>
}
