import ./samples { approved, nine_squares }
import ./survey { survey }

// Ada's 18 and Bram's 15 are along the top wall, and Edith's 14 and Ines's 9 in the bottom corners.
fn nine() -> Perfect {
  Perfect.of(survey(nine_squares())) else panic("it's approved")
}

expect Wish.approval.is_met_by(nine())
expect Wish.walls(33, 32).is_met_by(nine()) and Wish.walls(32, 33).is_met_by(nine())
expect not Wish.walls(33, 33).is_met_by(nine()) and not Wish.walls(66, 64).is_met_by(nine())
expect Wish.largest(0).is_met_by(nine()) and not Wish.largest(1).is_met_by(nine())
expect Wish.apart(0, 8).is_met_by(nine()) and not Wish.apart(1, 0).is_met_by(nine())

test "a corner isn't a fence, and nor is a line that two plots only both lie along" {
  own = Square { owner: 0, x: 10, y: 10, side: 4 }
  (x, y, length) = each((14, 14, 0), (7, 14, 0), (14, 20, 0), (15, 11, 0), (14, 13, 1), (11, 7, 3))
  other = Square { owner: 1, x, y, side: 3 }
  expect shared_fence(own, other) == length and shared_fence(other, own) == length
}

test "the fences that a plot shares add up to all of its own that aren't walls" (seed: u16) {
  solved = approved(seed).solved
  for own in solved.squares {
    walls = [own.x, own.y, solved.width - own.x - own.side, solved.height - own.y - own.side]
    others = solved.squares.filter(other => other != own)
    expect others.sum(other => shared_fence(own, other)) == own.side * walls.count(gap => gap > 0)
  }
}
