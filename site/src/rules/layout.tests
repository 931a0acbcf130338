import ./samples { drawn }
import ./survey { survey }

test "a wide garden fills the frame's width, and is centered down it" {
  frame = Box { x: 10.0, y: 10.0, width: 100.0, height: 100.0 }
  layout = fitted(2, 1, [Square { owner: 1, x: 1, y: 0, side: 1 }], frame)
  expect layout.walls == Box { x: 10.0, y: 35.0, width: 100.0, height: 50.0 }
  expect layout.patches[0].box == Box { x: 60.0, y: 35.0, width: 50.0, height: 50.0 }
}

test "neighbors keep their shared fence as it slides" {
  frame = Box { x: 0.0, y: 0.0, width: 60.0, height: 40.0 }
  plan = drawn(["AB", "CB"])
  halfway = between(rough(plan, frame), fitted(3, 2, survey(plan).squares, frame), 0.5)
  expect halfway.patches[0].box == Box { x: 0.0, y: 0.0, width: 25.0, height: 20.0 }
  expect halfway.patches[1].box == Box { x: 25.0, y: 0.0, width: 35.0, height: 40.0 }
}

test "a split leaves no bare ground as its fence slides in" {
  frame = Box { x: 0.0, y: 0.0, width: 40.0, height: 40.0 }
  whole = fitted(1, 1, survey(drawn(["A"])).squares, frame)
  beside = between(whole, fitted(2, 1, survey(drawn(["AB"])).squares, frame), 0.5)
  expect beside.patches[1].box == Box { x: 30.0, y: 5.0, width: 10.0, height: 30.0 }
  below = between(whole, fitted(1, 2, survey(drawn(["A", "B"])).squares, frame), 0.5)
  expect below.patches[1].box == Box { x: 5.0, y: 30.0, width: 30.0, height: 10.0 }
}
