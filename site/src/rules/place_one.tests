import ./classic { Classic }
import ./nooks { nooks }
import ./perfect { Perfect }
import ./samples { approved, empty_packing, mothers_way, nine_squares }
import ./square { Square }
import ./survey { survey }

test "help keeps to the reflection that the player has begun" {
  var packing = empty_packing()
  expect packing.place(0, 15, 14)
  place_one(edit packing, survey(nine_squares()))
  expect packing.placed().map(square => (square.x, square.y)) == [(15, 14), (0, 17)]
}

test "help finishes the puzzle from any muddle" (moves: List<(u8, u8, u8)>) {
  var packing = empty_packing()
  for (piece, x, y) in moves { _ = packing.place(piece % 9, x % 33, y % 32) }
  for _ in 0..9 { place_one(edit packing, survey(nine_squares())) }
  expect packing.is_finished()
}

// Each move puts some piece in one of its nooks, as a player's would.
fn finish_with_help(garden: Perfect, moves: [(u8, u8)]) {
  var packing = Packing(garden)
  for (piece, choice) in moves {
    open = nooks(packing, Int(piece) % garden.plots())
    if not open.is_empty() { expect packing.place_square(open[Int(choice) % open.size]) }
  }

  for _ in 0..garden.plots() { place_one(edit packing, garden.solved) }
  expect packing.is_finished()
}

test "help finishes any garden, and every nook takes its piece" (seed: u16, moves: List<(u8, u8)>) {
  finish_with_help(approved(seed), moves)
}

test "help follows a square garden that's been begun on its side" {
  garden = Classic.duijvestijn.garden()
  turned = garden.solved.squares.map(square => Square { ..square, x: square.y, y: square.x })
  var packing = Packing(garden)
  for square in turned[..2] { expect packing.place_square(square) }
  for _ in 2..turned.size { place_one(edit packing, garden.solved) }
  expect packing.placed() == turned
}

// Each group of two or more squares that makes a rectangle can be turned over, for another answer.
fn other_answers(squares: [Square]) -> List<List<Square>> {
  var answers = List<List<Square>>()
  for first in squares {
    for last in squares {
      (left, top, right, bottom) = (first.x, first.y, last.x + last.side, last.y + last.side)
      block =
        squares.filter(it => left <= it.x <= right - it.side and top <= it.y <= bottom - it.side)
      area = block.sum(it => it.side * it.side)
      if block.size < 2 or area != (right - left) * (bottom - top) { continue }
      rest = squares.filter(it => not block.has(it))
      answers.push(rest + block.map(it => Square { ..it, x: left + right - it.side - it.x }))
      answers.push(rest + block.map(it => Square { ..it, y: top + bottom - it.side - it.y }))
    }
  }

  answers
}

// Each number chooses a piece to leave out.
type Gaps = List<u8> where it.size <= 10

fn check_help_only_adds(garden: Perfect, answer: [Square], gaps: Gaps) {
  var packing = Packing(garden)
  for square in answer { expect packing.place_square(square) }
  for gap in gaps { packing.take_back(Int(gap) % garden.plots()) }
  while not packing.is_finished() {
    before = packing.placed()
    place_one(edit packing, garden.solved)
    after = packing.placed()
    expect after.size == before.size + 1 and before.all(square => after.has(square))
  }
}

test "help only adds to a right answer, whichever answer it is" (seed: u16, gaps: Gaps) {
  garden = approved(seed)
  for answer in other_answers(garden.solved.squares) { check_help_only_adds(garden, answer, gaps) }
}

test "that goes for an answer that no turning over would give" (gaps: Gaps) {
  check_help_only_adds(Classic.brooks.garden(), mothers_way(), gaps)
}
