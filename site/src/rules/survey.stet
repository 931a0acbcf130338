// Works out where a plan's fences have to stand for every plot to be square.
import ./equations { common_factor }
import ./plan { Plan, Plot }
import ./square { Square }

// `uprights` has each upright fence's distance from the left wall, and `levels` has each level
// fence's distance from the top wall.
pub type Survey {
  pub readonly plan: Plan,
  pub readonly uprights: List<Int>,
  pub readonly levels: List<Int>,
  pub readonly width: Int,
  pub readonly height: Int,
  pub readonly squares: List<Square>,
}

pub fn survey(plan: Plan) -> Survey {
  levels = place_levels(plan)
  uprights = place_uprights(plan, levels)
  (width, height) = (uprights[plan.columns], levels[plan.rows])
  squares = plan.plots.map(plot => square_of(plot, uprights, levels))
  Survey { plan, uprights, levels, width, height, squares }
}

// Whether the plot's fences had to slide past each other. It's still a true square, and the
// squares still fill the garden, but it has changed places with its neighbors.
pub fn Survey.is_inside_out(self, plot: Plot) -> Bool { @levels[plot.bottom] < @levels[plot.top] }

// A square is as wide as it's tall. So along each level fence, the heights of the plots above add
// up to those of the plots below, and along the bottom wall they add up to the garden's width,
// which we call 1 for now. These are Kirchhoff's equations, with a resistor for each plot.
fn place_levels(plan: Plan) -> List<Int> {
  var rows = List.filled(plan.rows + 1, List.filled(plan.rows + 2, 0))
  for plot in plan.plots {
    rows[plot.top][plot.top] += 1
    rows[plot.top][plot.bottom] -= 1
    rows[plot.bottom][plot.bottom] += 1
    rows[plot.bottom][plot.top] -= 1
  }

  rows[plan.rows][plan.rows + 1] = 1

  // The top wall is at 0, so it needs no row or column.
  solution = equations.solve(rows[1..].map(row => row[1..].list()))
  factor = common_factor(solution.numerators)
  [0] + solution.numerators.map(level => level / factor)
}

// Each plot's right fence is one side's length from its left fence.
fn place_uprights(plan: Plan, levels: [Int]) -> List<Int> {
  var uprights = List.filled(plan.columns + 1, 0)
  for plot in plan.plots.sorted_by(plot => plot.left) {
    uprights[plot.right] = uprights[plot.left] + levels[plot.bottom] - levels[plot.top]
  }

  uprights
}

fn square_of(plot: Plot, uprights: [Int], levels: [Int]) -> Square {
  Square {
    owner: plot.owner,
    x: min(uprights[plot.left], uprights[plot.right]),
    y: min(levels[plot.top], levels[plot.bottom]),
    side: (levels[plot.bottom] - levels[plot.top]).abs(),
  }
}
