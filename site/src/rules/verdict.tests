fn judged(sides: [Int]) -> Verdict {
  judge(List.filled_by(sides.size, i => Square { owner: Owner(i), x: 0, y: 0, side: sides[i] }))
}

fn owners(squares: [Square]) -> List<Owner> { squares.map(square => square.owner) }

expect judged([5]).outcome == :undivided
expect judged([5, 3, 4]).outcome == :approved
expect judged([5, 3, 5]).outcome == :refused
expect judged([5, 3, 0]).outcome == :refused

test "ties are grouped by size, however far apart they are" {
  expect judged([2, 7, 3, 2, 7, 2]).ties().map(group => owners(group)) == [[1, 4], [0, 3, 5]]
}

test "two vanished plots aren't called a tie as well" {
  verdict = judged([0, 4, 0])
  expect owners(verdict.vanished) == [0, 2] and verdict.tied.is_empty()
}
