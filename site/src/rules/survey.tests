import ./edits
import ./plan { max_plots }
import ./samples { PlotCount, Step, drawn, largest, nine_squares, pinwheel, played, stirred }

fn measures(plan: Plan) -> (Int, Int, List<Int>) {
  solved = survey(plan)
  (solved.width, solved.height, solved.squares.map(square => square.side))
}

expect measures(Plan.undivided()) == (1, 1, [1])
expect measures(drawn(["ABC"])) == (3, 1, [1, 1, 1])
expect measures(drawn(["AB", "CB"])) == (3, 2, [1, 2, 1])
expect measures(pinwheel()) == (2, 2, [1, 1, 1, 1, 0])
expect measures(nine_squares()) == (33, 32, [18, 15, 7, 8, 14, 4, 10, 1, 9])

test "each square is put where its fences are" {
  corners = survey(nine_squares()).squares.map(square => (square.x, square.y))
  expect corners
    == [(0, 0), (18, 0), (18, 15), (25, 15), (0, 18), (14, 18), (14, 22), (24, 22), (24, 23)]
}

test "a plot whose fences pass each other is still a square" {
  // This is a pinwheel with a second plot stacked in one arm, so the middle's fences slide past.
  plan = drawn(["AAB", "FFB", "DEB", "DCC"])
  solved = survey(plan)
  expect plan.plots.filter(plot => solved.has_slid(plot)).map(plot => plot.owner) == [4]
  expect measures(plan) == (11, 13, [4, 7, 6, 5, 1, 4])
  expect solved.squares.map(square => (square.x, square.y))
    == [(0, 0), (4, 0), (5, 7), (0, 8), (4, 7), (0, 4)]
}

fn check_survey(plan: Plan) {
  solved = survey(plan)
  for i, plot in plan.plots {
    square = solved.squares[i]
    expect (solved.uprights[plot.right] - solved.uprights[plot.left]).abs() == square.side
    expect square.is_inside(solved.width, solved.height)
    expect solved.squares[..i].all(other => square.is_clear_of(other))
  }

  expect solved.squares.sum(square => square.side * square.side) == solved.width * solved.height
  expect common_factor(solved.squares.map(square => square.side)) == 1

  // Solving the plan on its side takes different equations, and has to give the same lengths.
  turned = Plan.of(plan.plots.map(plot => plot.transposed())) else panic("it's still a plan")
  expect measures(turned) == (solved.height, solved.width, measures(plan).2)
}

test "whatever the player does, the squares fill the garden" (steps: List<Step>) {
  check_survey(played(steps))
}

test "plans of every size can be solved" { check_survey(stirred(each(0..8), each(1..=max_plots))) }

test "any well-stirred plan can be solved" (seed: u32, plots: PlotCount) {
  check_survey(stirred(seed, plots))
}

test "the largest garden that's known, and every flip of it, is solved without overflow" {
  // These were worked out separately, in fractions.
  expect measures(largest())
    == (
      1_023_536,
      466_131,
      [
        6840, 30155, 180880, 1135, 33184, 152239, 61395, 218960, 36316, 49733, 157995, 46784, 61748,
        35181, 36495, 157565, 247171, 28564, 127256, 17501, 53996, 466131, 36995, 66015, 30739,
        2949,
      ],
    )
  for junction in edits.junctions(largest()) { check_survey(edits.flip(largest(), junction)) }
}
