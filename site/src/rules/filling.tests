import ./samples { empty_packing }

test "there's no next piece where the placed ones are wrong" {
  var packing = empty_packing()

  // This leaves a strip that's 1 wide beside the 18, and only one piece is that small.
  expect packing.place(0, 1, 0)
  expect next_piece(packing) is none
}

test "the search gives up at its limit, and never once it has found a way" {
  var packing = empty_packing(), tries = 0
  while next_piece(packing, tries: tries) is none { tries += 1 }
  expect tries >= 9
  for _ in 0..9 {
    next = next_piece(packing, tries: tries) else panic("it lost its way")
    expect packing.place(next.owner, next.x, next.y)
  }

  expect packing.is_finished() and next_piece(packing) is none
}
