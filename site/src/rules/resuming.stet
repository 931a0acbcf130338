// Gardens with the same width, height and sides share one half-done puzzle, however their squares
// are arranged and whoever has which plot.
import ./packing { Packing }
import ./perfect { Perfect }
import ./square { Square }

// What a puzzle is saved under.
pub fn puzzle_name(garden: Perfect) -> Text {
  sides = garden.solved.signature().sides.map(side => "{side}")
  "{garden.solved.width}x{garden.solved.height} {sides.join(",")}"
}

// A saved piece is known by its side, since it may be someone else's in this garden. It's put down
// by the usual rules, so one that doesn't fit is left in the tray.
pub fn resumed(garden: Perfect, saved: [Square]) -> Packing {
  claim (result.width, result.height) == (garden.solved.width, garden.solved.height)

  // No piece is anywhere but where it was left.
  claim has_only(result, saved)

  // If they were left in any garden with these walls and sides, none is lost.
  claim if can_lie_in(garden, saved) {
    every square in saved { has_placed(result, square) }
  }

  var packing = Packing(garden)
  for done, square in saved {
    invariant packing.pieces.map(piece => piece.square.side)
      == garden.solved.squares.map(it => it.side)
    invariant has_only(packing, saved)
    invariant if can_lie_in(garden, saved) {
      every it in saved[..done] { has_placed(packing, it) }
    }

    index = packing.pieces.find_where(piece => piece.square.side == square.side) else continue
    _ = packing.place(index, square.x, square.y)
  }

  packing
}

spec fn is_alike(a: Square, b: Square) -> Bool { (a.x, a.y, a.side) == (b.x, b.y, b.side) }

spec fn has_placed(packing: Packing, square: Square) -> Bool {
  any piece in packing.pieces { piece.is_placed and is_alike(piece.square, square) }
}

spec fn has_only(packing: Packing, squares: [Square]) -> Bool {
  every piece in packing.pieces {
    if piece.is_placed {
      any square in squares { is_alike(piece.square, square) }
    }
  }
}

// Each has one of the garden's sides, and is between its walls and clear of the others.
spec fn can_lie_in(garden: Perfect, squares: [Square]) -> Bool {
  every square in squares {
    square.is_inside(garden.solved.width, garden.solved.height)
      and (any own in garden.solved.squares { own.side == square.side })
      and every other in squares {
        other == square or (other.side != square.side and other.is_clear_of(square))
      }
  }
}
