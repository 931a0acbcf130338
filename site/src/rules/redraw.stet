// Draws a new plan from a solved garden, so that the sketch shows who really borders whom.
//
// The squares can't simply be copied, since a plan's fences never cross or line up, and a garden's
// may. So the garden is enlarged, and each fence is nudged aside from the one before it on its
// line.
import ./plan { Plan, Plot, max_plots }
import ./square { Square }
import ./survey { Survey, survey }

// This leaves more room between two lines than all the nudges could take up.
const enlargement = max_plots + 1

// It's none if no fences have slid. The drawing isn't proved, so it's solved again and checked.
pub fn redraw(garden: Survey) -> Plan? {
  claim (result is none) == are_in_order(garden)

  // No square moves, changes its size or changes hands, and the walls stay.
  claim every after: Survey {
    if result == after.plan {
      after.squares == garden.squares
        and (after.width, after.height) == (garden.width, garden.height)
    }
  }

  // No fences have slid past each other.
  claim every after: Survey {
    if result == after.plan { are_in_order(after) }
  }

  if not has_any_slid(garden) { return none }
  plan = Plan.of(traced(garden.squares)) else panic("a garden was traced, and isn't a plan")
  solved = survey(plan)
  if solved.squares != garden.squares { panic("redrawing moved a square") }
  if (solved.width, solved.height) != (garden.width, garden.height) { panic("a wall moved") }
  if has_any_slid(solved) { panic("fences still slide past each other") }
  plan
}

// Each plot's fences stand the same way round in the garden as they do in the sketch.
pub spec fn are_in_order(garden: Survey) -> Bool {
  every plot in garden.plan.plots {
    garden.uprights[plot.left] <= garden.uprights[plot.right]
      and garden.levels[plot.top] <= garden.levels[plot.bottom]
  }
}

fn has_any_slid(garden: Survey) -> Bool { garden.plan.plots.any(plot => garden.has_slid(plot)) }

fn traced(squares: [Square]) -> List<Plot> {
  starts = Starts {
    levels: squares.filter(square => starts_level(square, squares)),
    uprights: squares.filter(square => not starts_level(square, squares)),
  }

  var plots = List<Plot>()
  for i, square in squares {
    Square { owner, x, y, side } = square
    (left, top) = (starts.upright_at(x, y), starts.level_at(x, y))
    if side > 0 {
      (right, bottom) = (starts.upright_at(x + side, y), starts.level_at(x, y + side))
      plots.push(Plot { owner, left, top, right, bottom })
    } else {
      // A plot only vanishes where four squares meet. The nudges open a pinwheel there, with a
      // strip in its middle for each plot that vanished.
      strip = left + squares[..i].count(other => (other.x, other.y, other.side) == (x, y, 0))
      plots.push(Plot { owner, left: strip, top: top - 1, right: strip + 1, bottom: top })
    }
  }

  plots
}

// One fence starts at each square's top left corner. These are the squares, by the way that it
// runs.
type Starts { levels: List<Square>, uprights: List<Square> }

// A level fence starts wherever the square above has a corner too. So where four squares meet, it's
// the level fence that's broken in two.
fn starts_level(square: Square, squares: [Square]) -> Bool {
  square.side > 0
    and squares.any(
      above => above.side > 0 and (above.x, above.y + above.side) == (square.x, square.y)
    )
}

// Where to draw the fence that runs right from a point. Each new one on a line is nudged down.
fn Starts.level_at(self, x: Int, y: Int) -> Int {
  y * enlargement + @levels.count(start => start.y == y and start.x <= x)
}

// Where to draw the fence that runs down from a point. Each new one on a line is nudged left.
fn Starts.upright_at(self, x: Int, y: Int) -> Int {
  x * enlargement - @uprights.count(start => start.x == x and start.y <= y)
}
