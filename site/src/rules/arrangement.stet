// A garden's squares are in the same arrangement however the whole garden is turned or mirrored.
import ./square { Square }
import ./survey { Survey }

// Whether some turn or mirror of the garden puts each of its squares on one of the other's.
pub fn is_same_arrangement(garden: Survey, other: Survey) -> Bool {
  claim if garden.squares == other.squares { result }

  reflections(garden, may_swap_walls: true).any(
    squares => squares.all(
      square => other.squares.any(it => (it.x, it.y, it.side) == (square.x, square.y, square.side))
    )
  )
}

// The garden's squares in four mirrors, or in eight if its width may become its height.
pub fn reflections(garden: Survey, may_swap_walls: Bool = false) -> List<List<Square>> {
  var all: List<List<Square>> = [garden.squares]
  all += all.map(squares => squares.map(it => Square { ..it, x: garden.width - it.side - it.x }))
  all += all.map(squares => squares.map(it => Square { ..it, y: garden.height - it.side - it.y }))
  if may_swap_walls {
    all += all.map(squares => squares.map(it => Square { ..it, x: it.y, y: it.x }))
  }

  all
}
