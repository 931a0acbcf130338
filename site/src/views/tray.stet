// A puzzle's loose pieces. A piece that's placed leaves its outline, so the others don't move.
import ../puzzle { puzzle }
import ../rules/layout { Box, Patch }
import ../rules/square { Square }
import ./crops { Bed }
import ./ground { drawing_scale }
import ./hand { hand }

pub view Tray(game: puzzle, fingers: hand) {
  fn pick(index: Int) {
    if game.packing.pieces[index].is_placed {
      game.perform(:take_back(index))
    } else if game.hand.held == index {
      game.hand.let_go()
    } else {
      game.hand.hold(index)
    }
  }

  <div class="tray">
    for index in game.tray_order {
      piece = game.packing.pieces[index]
      side = piece.square.side.with_commas()
      <button
        class="plain piece"
        class.gone={piece.is_placed}
        aria-label="{if piece.is_placed { "Take back" } else { "Pick up" }} the {side}"
        aria-pressed={game.hand.held == index}
        style.--side={piece.square.side}
        style.--digits={side.size}
        style.--tilt="{(index * 5 + game.tray_order[0]) % 9 - 4}deg"
        on.pointerdown={if not piece.is_placed { fingers.grab(index, event) }}
        on.click={pick(index)}
      >
        if not piece.is_placed {
          <Turf square={piece.square} scale={drawing_scale(game.packing) * 0.55}/>
        }
      </button>
    }
  </div>
}

// One piece by itself. Even the smallest is drawn with room for its number.
pub view Turf(square: Square, scale: F64) {
  size = max(F64(square.side) * scale, 32.0 + 6.0 * F64(square.side.with_commas().size))

  <svg viewBox="0 0 {size} {size}" aria-hidden="true">
    <Bed
      patch={Patch { owner: square.owner, box: Box { x: 0.0, y: 0.0, width: size, height: size } }}
      side={square.side}
    />
  </svg>
}
