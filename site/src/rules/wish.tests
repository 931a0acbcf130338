import ./samples { approved, nine_garden }

expect Wish.approval.is_met_by(nine_garden())
expect Wish.walls(33, 32).is_met_by(nine_garden()) and Wish.walls(32, 33).is_met_by(nine_garden())

expect not Wish.walls(33, 33).is_met_by(nine_garden())
  and not Wish.walls(66, 64).is_met_by(nine_garden())

expect Wish.largest(0).is_met_by(nine_garden()) and not Wish.largest(1).is_met_by(nine_garden())
expect Wish.apart(0, 8).is_met_by(nine_garden()) and not Wish.apart(1, 0).is_met_by(nine_garden())

test "a corner isn't a fence, and nor is a line that two plots only both lie along" {
  own = Square { owner: 0, x: 10, y: 10, side: 4 }
  (x, y, length) = each((14, 14, 0), (7, 14, 0), (14, 20, 0), (15, 11, 0), (14, 13, 1), (11, 7, 3))
  other = Square { owner: 1, x, y, side: 3 }
  expect shared_fence(own, other) == length and shared_fence(other, own) == length
}

test "the fences that a plot shares add up to all of its own that aren't walls" (seed: u16) {
  solved = approved(seed).solved
  for own in solved.squares {
    walls = [own.x, own.y, solved.width - own.x - own.side, solved.height - own.y - own.side]
    others = solved.squares.filter(other => other != own)
    expect others.sum(other => shared_fence(own, other)) == own.side * walls.count(gap => gap > 0)
  }
}
