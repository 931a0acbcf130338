import ./classic { Classic }
import ./perfect { Perfect }
import ./samples { approved, empty_packing }

fn corners(squares: [Square]) -> List<(Int, Int)> { squares.map(square => (square.x, square.y)) }

test "a piece goes in the corners that the walls and the other pieces make" {
  var packing = empty_packing()
  expect corners(nooks(packing, 0)) == [(0, 0), (15, 0), (0, 14), (15, 14)]
  expect packing.place(0, 0, 0)
  expect corners(nooks(packing, 6)) == [(18, 0), (23, 0), (0, 18), (0, 22), (23, 22)]
  expect corners(nooks(packing, 0)) == [(0, 0), (15, 0), (0, 14), (15, 14)]
}

test "pointing picks the nearest nook, unless it's far away" {
  packing = empty_packing()
  expect nook_near(packing, nooks(packing, 0), 20.0, 12.0)
    == Square { owner: 0, x: 15, y: 0, side: 18 }
  expect nook_near(packing, nooks(packing, 7), 31.0, 30.0)
    == Square { owner: 7, x: 32, y: 31, side: 1 }
  expect nook_near(packing, nooks(packing, 7), 16.0, 16.0) is none
}

fn pack_by_pointing(garden: Perfect) {
  var packing = Packing(garden)
  for square in garden.solved.squares.sorted_by(square => (square.y, square.x)) {
    index = garden.solved.squares.find(square) else panic("it's one of them")
    half = F64(square.side) / 2.0
    near = nook_near(packing, nooks(packing, index), F64(square.x) + half, F64(square.y) + half)
    expect near == square and packing.place_square(square)
  }

  expect packing.is_finished()
}

test "a whole garden can be packed by pointing at where each piece belongs" {
  pack_by_pointing(Classic.all[each(0, 1)].garden())
}

test "so can any other, even where fences slid past each other" (seed: u16) {
  pack_by_pointing(approved(seed))
}
