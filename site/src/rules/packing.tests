import ./samples { empty_packing, nine_squares }
import ./survey { survey }

test "pieces may touch, but not overlap or stick out" {
  var packing = empty_packing()
  expect packing.place(0, 0, 0)
  expect not packing.place(1, 17, 0) and not packing.place(1, 19, 0) and not packing.place(1, 0, 18)
  expect not packing.place(7, -1, 20) and not packing.place(7, 5, 5)
  expect packing.place(1, 18, 0)
  expect packing.bare_ground() == 1056 - 324 - 225
}

test "a piece can move onto ground that it had itself" {
  var packing = empty_packing()
  expect packing.place(0, 0, 0) and packing.place(0, 1, 1)
  expect packing.placed() == [Square { owner: 0, x: 1, y: 1, side: 18 }]
  packing.take_back(0)
  expect packing.bare_ground() == 1056
}

test "any position at all can be tried" (x: Int, y: Int) {
  var packing = empty_packing()
  expect packing.place(0, 0, 0)
  expect packing.place(7, x, y) == (0 <= x < 33 and 0 <= y < 32 and (x >= 18 or y >= 18))
}

test "the puzzle is finished by its last piece, even in a mirror" {
  var packing = empty_packing()
  for i, square in survey(nine_squares()).squares {
    expect not packing.is_finished()
    expect packing.place(i, 33 - square.side - square.x, square.y)
  }

  expect packing.is_finished()
}

test "a square that's put down only says whose piece goes where" {
  var packing = empty_packing()
  expect not packing.place_square(Square { owner: 20, x: 0, y: 0, side: 1 })
  expect packing.place_square(Square { owner: 1, x: 2, y: 3, side: 1 })
  expect packing.placed() == [Square { owner: 1, x: 2, y: 3, side: 15 }]
}
