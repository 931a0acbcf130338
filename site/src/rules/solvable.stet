// Proves that every puzzle can be finished, by playing it. The page never calls this.
import ./packing { Packing, Piece }
import ./perfect { Perfect }
import ./tiling

// Puts each piece back where the survey has it.
pub fn is_solvable(garden: Perfect) -> Bool {
  claim result

  squares = garden.solved.squares
  var packing = Packing(garden)
  for done, square in squares {
    invariant every i, piece in packing.pieces {
      piece == Piece { square: squares[i], is_placed: i < done }
    }

    proof tiling.tile_is_inside(squares, packing.width, packing.height, square)
    prove every i in 0..done { squares[i].is_clear_of(square) } by {
      tiling.tiles_are_clear(squares, packing.width, packing.height, i, done)
    }

    if not packing.place_square(square) { return false }
  }

  packing.is_finished()
}
