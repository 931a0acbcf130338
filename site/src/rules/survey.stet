// Works out where a plan's fences have to stand for every plot to be square.
import json { Json }
import ./areas
import ./equations { common_factor }
import ./plan { Plan, Plot }
import ./square { Square }
import ./tiling { are_fenced, is_tiling, spans }

// `uprights` has each upright fence's distance from the left wall, and `levels` has each level
// fence's distance from the top wall.
pub type Survey {
  pub readonly plan: Plan,
  pub readonly uprights: List<Int>,
  pub readonly levels: List<Int>,
  pub readonly width: Int,
  pub readonly height: Int,
  pub readonly squares: List<Square>,
}
  // The plots' areas add up to the garden's.
  claim @squares.sum(square => square.side * square.side) == @width * @height
  // The width and the height are where the far walls stand, and each square is where its fences
  // are.
  claim spans(@uprights, @plan.columns, @width) and spans(@levels, @plan.rows, @height)
  claim are_fenced(@squares, @plan.plots, @uprights, @levels)
  claim @squares.all_distinct(square => square.owner)
  // The squares fill the garden, with no gap and no overlap, and none sticks out.
  claim is_tiling(@squares, @width, @height)
  // No smaller whole numbers would fit.
  claim every divisor: Int {
    if divisor > 1 {
      any square in @squares { square.side % divisor != 0 }
    }
  }
  // Nothing but the plan decides where the fences stand, so saving the plan is enough.
  claim @levels == place_levels(@plan) and @uprights == place_uprights(@plan, @levels)

// What makes two gardens the same one, however they're turned and whoever has which plot.
pub data Signature { longer_wall: Int, sides: List<Int> }
pub Signature is Json

// The solver's own steps aren't proved, so its answer is checked before anyone sees it.
pub fn survey(plan: Plan) -> Survey {
  claim result.plan == plan

  levels = place_levels(plan)
  uprights = place_uprights(plan, levels)
  (width, height) = (span(uprights, 0, plan.columns), span(levels, 0, plan.rows))
  squares = plan.plots.map(plot => square_of(plot, uprights, levels))

  if not plan.plots.all(plot => is_square(plot, uprights, levels)) { panic("a plot isn't square") }
  if width <= 0 or height <= 0 { panic("the walls are the wrong way round") }
  if common_factor(squares.map(square => square.side)) != 1 { panic("the sides could be smaller") }

  proof areas.areas_add_up(plan, uprights, levels)
  proof tiling.squares_tile(plan, uprights, levels, squares, width, height)
  Survey { plan, uprights, levels, width, height, squares }
}

pub proof fn is_repeatable(a: Survey, b: Survey) {
  require a.plan == b.plan
  claim a == b
}

pub fn Survey.signature(self) -> Signature {
  claim result.longer_wall == max(@width, @height)
  claim result.sides.is_sorted()
    and is_permutation(result.sides, @squares.map(square => square.side))

  Signature {
    longer_wall: max(@width, @height),
    sides: @squares.map(square => square.side).sorted(),
  }
}

// Whether the plot's fences had to slide past each other. It's still a true square, and the
// squares still fill the garden, but it has changed places with its neighbors.
pub fn Survey.has_slid(self, plot: Plot) -> Bool { @levels[plot.bottom] < @levels[plot.top] }

// A square is as wide as it's tall. So along each level fence, the heights of the plots above add
// up to those of the plots below, and along the bottom wall they add up to the garden's width,
// which we call 1 for now. These are Kirchhoff's equations, with a resistor for each plot.
fn place_levels(plan: Plan) -> List<Int> {
  claim result.size == plan.rows + 1 and result[0] == 0

  var rows = List.filled(plan.rows + 1, List.filled(plan.rows + 2, 0))
  for plot in plan.plots {
    rows[plot.top][plot.top] += 1
    rows[plot.top][plot.bottom] -= 1
    rows[plot.bottom][plot.bottom] += 1
    rows[plot.bottom][plot.top] -= 1
  }

  rows[plan.rows][plan.rows + 1] = 1

  // The top wall is at 0, so it needs no row or column.
  solution = equations.solve(rows[1..].map(row => row[1..].list()))
  factor = common_factor(solution.numerators)
  [0] + solution.numerators.map(level => level / factor)
}

// Each plot's right fence is one side's length from its left fence.
fn place_uprights(plan: Plan, levels: [Int]) -> List<Int> {
  claim result.size == plan.columns + 1 and result[0] == 0

  var uprights = List.filled(plan.columns + 1, 0)
  for plot in plan.plots.sorted_by(plot => plot.left) {
    uprights[plot.right] = uprights[plot.left] + span(levels, plot.top, plot.bottom)
  }

  uprights
}

fn square_of(plot: Plot, uprights: [Int], levels: [Int]) -> Square {
  Square {
    owner: plot.owner,
    x: min(uprights[plot.left], uprights[plot.right]),
    y: min(levels[plot.top], levels[plot.bottom]),
    side: span(levels, plot.top, plot.bottom).abs(),
  }
}

fn is_square(plot: Plot, uprights: [Int], levels: [Int]) -> Bool {
  span(uprights, plot.left, plot.right) == span(levels, plot.top, plot.bottom)
}

fn span(fences: [Int], from: Int, to: Int) -> Int { fences[to] - fences[from] }
