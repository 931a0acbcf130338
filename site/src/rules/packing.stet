// The packing puzzle, in which an approved garden's squares are fitted back between its walls.
import ./perfect { Perfect }
import ./square { Square }

// The position of a piece that isn't placed means nothing.
pub data Piece { square: Square, is_placed: Bool }

pub type Packing {
  pub readonly width: Int,
  pub readonly height: Int,
  pub readonly pieces: List<Piece>,
}
  // No piece ever sticks out of the garden, or lies on another.
  claim every piece in @pieces {
    if piece.is_placed { piece.square.is_inside(@width, @height) }
  }
  claim every i, a in @pieces {
    every j, b in @pieces {
      if i != j and a.is_placed and b.is_placed { a.square.is_clear_of(b.square) }
    }
  }
  // The pieces have exactly the garden's area, so any way of placing them all fills it.
  claim @pieces.sum(piece => piece.square.side * piece.square.side) == @width * @height
  claim every piece in @pieces { piece.square.side > 0 }
  // Nobody has two pieces, so a piece can be looked up by its owner.
  claim @pieces.all_distinct(piece => piece.square.owner)

pub fn Packing.new(garden: Perfect) -> Packing {
  claim (result.width, result.height) == (garden.solved.width, garden.solved.height)
  claim result.pieces.map(piece => piece.square) == garden.solved.squares
  claim every piece in result.pieces { not piece.is_placed }

  solved = garden.solved
  pieces = solved.squares.map(square => Piece { square, is_placed: false })
  Packing { width: solved.width, height: solved.height, pieces }
}

// Puts a piece down, or moves it, with its top left corner at (x, y). Returns false if it won't
// fit.
pub fn Packing.place(edit self, index: Int, x: Int, y: Int) -> Bool {
  require 0 <= index < @pieces.size
  spec moved = Square { ..old @pieces[index].square, x, y }
  claim (@width, @height) == old (@width, @height)
  claim result
    == (moved.is_inside(@width, @height) and every i, piece in old @pieces {
      i == index or not piece.is_placed or piece.square.is_clear_of(moved)
    })

  claim if result {
    @pieces == (old @pieces).with_item_at(index, Piece { square: moved, is_placed: true })
  } else {
    identical(self, old self)
  }

  square = Square { ..@pieces[index].square, x, y }
  if not @has_room(index, square) { return false }
  @pieces[index] = Piece { square, is_placed: true }
  true
}

// Places the square's owner's piece where the square is. Returns false if it can't.
pub fn Packing.place_square(edit self, square: Square) -> Bool {
  // No other gardener's piece moves, and no piece changes its size.
  claim (@width, @height, @pieces.size) == old (@width, @height, @pieces.size)
  claim every i, piece in old @pieces {
    @pieces[i]
      == if result and piece.square.owner == square.owner {
        Piece { square: Square { ..square, side: piece.square.side }, is_placed: true }
      } else {
        piece
      }
  }

  // The owner's piece goes down whenever there's room for it.
  claim result == any i, piece in old @pieces {
    piece.square.owner == square.owner
      and (old self).has_room(i, Square { ..square, side: piece.square.side })
  }

  index = @pieces.find_where(piece => piece.square.owner == square.owner) else return false
  @place(index, square.x, square.y)
}

pub fn Packing.take_back(edit self, index: Int) {
  require 0 <= index < @pieces.size
  claim (@width, @height) == old (@width, @height)
  claim @pieces
    == (old @pieces).with_item_at(index, Piece { ..old @pieces[index], is_placed: false })

  @pieces[index].is_placed = false
}

// Whether the square could go down, if the piece at `index` were out of the way.
pub fn Packing.has_room(self, index: Int, square: Square) -> Bool {
  claim result
    == (square.is_inside(@width, @height) and every i, piece in @pieces {
      i == index or not piece.is_placed or piece.square.is_clear_of(square)
    })

  for i, piece in @pieces {
    if i != index and piece.is_placed and not piece.square.is_clear_of(square) { return false }
  }

  square.is_inside(@width, @height)
}

pub fn Packing.placed(self) -> List<Square> {
  claim every square: Square {
    result.has(square) == @pieces.has(Piece { square, is_placed: true })
  }

  @pieces.filter(piece => piece.is_placed).map(piece => piece.square)
}

pub fn Packing.bare_ground(self) -> Int {
  // There's just as much as the loose pieces would cover, and so none once they're all placed.
  claim result
    == @pieces.sum(piece => if piece.is_placed { 0 } else { piece.square.side * piece.square.side })
  claim (result == 0) == every piece in @pieces { piece.is_placed }

  @width * @height
    - @pieces.sum(piece => if piece.is_placed { piece.square.side * piece.square.side } else { 0 })
}

pub fn Packing.is_finished(self) -> Bool {
  claim result == every piece in @pieces { piece.is_placed }

  @pieces.all(piece => piece.is_placed)
}
