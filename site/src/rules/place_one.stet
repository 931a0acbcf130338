// The help that a puzzle's Place one gives.
import ./arrangement { reflections }
import ./filling
import ./packing { Packing }
import ./survey { Survey }

// Places a piece on the way to finishing, and takes back any that are in its way. It works toward
// whichever reflection of the answer the player is nearest to, largest piece first, unless they've
// begun another answer.
pub fn place_one(edit packing: Packing, answer: Survey) {
  if packing.is_finished() { return }
  placed = packing.placed()
  answers = reflections(answer, may_swap_walls: answer.width == answer.height)
  goal = answers.max_by(squares => squares.count(square => placed.has(square)))
    else panic("the answer is one of them")
  largest = goal.filter(square => not placed.has(square)).max_by(square => square.side)
    else panic("a piece is loose")
  is_on_course = placed.all(square => goal.has(square))
  next = if is_on_course { largest } else { filling.next_piece(packing) else largest }
  for i, piece in copy packing.pieces {
    if not piece.square.is_clear_of(next) { packing.take_back(i) }
  }

  if not packing.place_square(next) { panic("the way was just cleared") }
}
