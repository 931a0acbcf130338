import ./edits
import ./plan_code
import ./samples {
  PlotCount, Step, arrangements, drawn, largest, nine_squares, pinwheel, played, stirred, turned,
}

expect redraw(survey(nine_squares())) is none and redraw(survey(pinwheel())) is none

test "a pinwheel whose fences slid past each other is redrawn turning the other way" {
  expect redraw(survey(drawn(["AAB", "FFB", "DEB", "DCC"]))) == drawn(["ABB", "FBB", "FEC", "DDC"])
}

test "where four squares meet, the upright fence runs through" {
  squares = survey(drawn(["ABB", "CCD"])).squares
  expect Plan.of(traced(squares)) == drawn(["AB", "CB", "CD"])
}

test "plots that vanished at one point stand side by side in a pinwheel" {
  squares = survey(drawn(["ABB", "AEC", "AFC", "DDC"])).squares
  expect Plan.of(traced(squares)) == drawn(["AAAB", "DEFB", "DCCC"])
}

fn on_ground(square: Square) -> Plot {
  Square { owner, x, y, side } = square
  Plot { owner, left: x, top: y, right: x + side, bottom: y + side }
}

fn is_left_of(a: Plot, b: Plot) -> Bool {
  a.right == b.left and max(a.top, b.top) < min(a.bottom, b.bottom)
}

fn is_above(a: Plot, b: Plot) -> Bool { is_left_of(a.transposed(), b.transposed()) }

// Few gardens have slid fences as well as a crossing, so this traces the others too.
fn check_redraw(before: Plan) {
  garden = survey(before)
  plan = Plan.of(traced(garden.squares)) else panic("it isn't a plan")
  after = survey(plan)
  expect after.squares == garden.squares
  expect after.uprights.is_sorted() and after.levels.is_sorted()
  if has_any_slid(garden) { expect redraw(garden) == plan }

  ground = garden.squares.map(on_ground)
  vanished = garden.squares.filter(square => square.side == 0).map(square => (square.x, square.y))
  for i, a in ground {
    for j, b in ground {
      if a.left == a.right or b.left == b.right { continue }
      corner = (a.right, a.top)
      meet_at_crossing = corner == (b.left, b.bottom) and not vanished.has(corner)
      expect is_above(plan.plots[i], plan.plots[j]) == is_above(a, b)
      expect is_left_of(plan.plots[i], plan.plots[j]) == (is_left_of(a, b) or meet_at_crossing)
    }
  }
}

test "every arrangement of up to nine plots is redrawn with the garden's own neighbors" {
  set_time_limit(120s)
  for plan in arrangements(each(1..=9)) { check_redraw(plan) }
}

test "so is whatever a player makes" (steps: List<Step>) { check_redraw(played(steps)) }

test "so is any well-stirred plan, however it's turned" (seed: u32, plots: PlotCount) {
  plan = stirred(seed, plots)
  for way in 0..8 { check_redraw(turned(plan, way)) }
}

test "so is the largest garden that's known, and every flip of it" {
  check_redraw(largest())
  for junction in edits.junctions(largest()) { check_redraw(edits.flip(largest(), junction)) }
}

test "so are gardens that have slid fences, crossings and vanished plots all at once" {
  code = each(
    // Seven crossings, with nothing at any of them.
    "A0041Bc0e3C60a1D588aE31a5Fa0b9G97a9H35a7Ib0c4J0112K085aLb4c6M0778Nc3e6Ob6daP99baQ2237R7788Sd6eaT879aU4061V0227W1132",
    // Seven crossings, and three vanished plots.
    "A0013B3a7bC4457D397aE061dF41e4G10e1H6879I88cbJdbecK64b8L1225M3149N3b9dO1122Pb4e8Q788bR9cadSacedT153dU4769V9bdcW2135X0316Yc8ebZ5467",
    // Four crossings, and thirteen vanished plots.
    "A0051Bb4c5Cd0eaD89baE93d4F5394G021bH2667Ia4b9J376aK84a9L2738M50d3N2244Oc4d5P768aQb5daR2aebS283aT667aU2486V0152W122bX4254",
  )
  plan = plan_code.read(code) else panic("it isn't a plan")
  expect has_any_slid(survey(plan))
  check_redraw(turned(plan, each(0..8)))
}
