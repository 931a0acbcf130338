import ./survey { Signature }

test "the classics solve to their published sizes" {
  expect Classic.brooks.garden().solved.height == 75
  expect Classic.brooks.garden().solved.signature()
    == Signature { longer_wall: 112, sides: [3, 5, 9, 11, 14, 19, 20, 24, 31, 33, 36, 39, 42] }
  square = Classic.duijvestijn.garden().solved
  expect (square.width, square.height) == (112, 112)
  expect square.signature().sides
    == [2, 4, 6, 7, 8, 9, 11, 15, 16, 17, 18, 19, 24, 25, 27, 29, 33, 35, 37, 42, 50]
}
