// A puzzle's loose pieces. A piece that's placed leaves its outline, so the others don't move.
import ../puzzle { puzzle }
import ../rules/layout { Box, Patch }
import ../rules/square { Square }
import ./carrying { carrying }
import ./crops { Bed }
import ./scale { drawing_scale }

pub view Tray(game: puzzle, carrier: carrying) {
  fn pick(index: Int) {
    if game.packing.pieces[index].is_placed {
      game.perform(:take_back(index))
    } else if game.hand.held == index {
      game.hand.let_go()
    } else {
      game.hand.hold(index)
    }
  }

  <div class="tray">
    for index in game.tray_order {
      piece = game.packing.pieces[index]
      side = piece.square.side.with_commas()
      <button
        class="plain piece"
        class.gone={piece.is_placed}
        aria-label="{if piece.is_placed { "Take back" } else { "Pick up" }} the {side}"
        aria-pressed={game.hand.held == index}
        style.--side={piece.square.side}
        style.--digits={side.size}
        style.--tilt="{(index * 5 + game.tray_order[0]) % 9 - 4}deg"
        on.pointerdown={if not piece.is_placed { carrier.grab(index, event) }}
        on.click={pick(index)}
      >
        if not piece.is_placed {
          <Turf square={piece.square} scale={drawing_scale(game.packing) * 0.55}/>
        }
      </button>
    }
  </div>
}

// One piece by itself. Even the smallest is drawn with room for its number.
pub view Turf(square: Square, scale: F64) {
  size = max(F64(square.side) * scale, 32.0 + 6.0 * F64(square.side.with_commas().size))

  <svg viewBox="0 0 {size} {size}" aria-hidden="true">
    <Bed
      patch={Patch { owner: square.owner, box: Box { x: 0.0, y: 0.0, width: size, height: size } }}
      side={square.side}
    />
  </svg>
}

// The piece that's being dragged, at the size that it will have in the garden.
pub view Carried(game: puzzle, carrier: carrying) {
  if carrier.is_carrying and game.hand.held is some(index) {
    square = game.packing.pieces[index].square
    <div
      class="carried"
      style.left="{carrier.pointer.x}px"
      style.top="{carrier.pointer.y}px"
      style.width="{max(F64(square.side) * carrier.pixels_per_unit, 28.0)}px"
    >
      <Turf square={square} scale={drawing_scale(game.packing)}/>
    </div>
  }
}
