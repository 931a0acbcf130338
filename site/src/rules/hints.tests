import ./samples { followed, nine_squares, pinwheel, stirred }

test "following the hints leads to approval" {
  end = followed(stirred(each(0..3), each(9, 10, 13, 20, 26)), []) else panic("no route was found")
  expect judge(end.squares).outcome == :approved
}

test "gardens that are already known are passed over" {
  first = survey(nine_squares()).signature()
  second = followed(nine_squares(), [first])?.signature() else panic("no route was found")
  expect second == Signature { longer_wall: 69, sides: [2, 5, 7, 9, 16, 25, 28, 33, 36] }
  expect followed(nine_squares(), [first, second]) is none
}

expect followed(pinwheel(), []) is none
expect followed(Plan.undivided(), []) is none

test "the search gives up after 500 steps, though it has leads left" {
  var search = Search(stirred(599, 26), []), steps = 0
  while search.step() == :searching { steps += 1 }
  expect steps == 500 and search.leads.size > 0 and search.step() == :stumped
}
