// Proves that wherever a plan's fences are moved to, its plots' areas add up to the garden's. It
// sweeps across each row of the plan, and then down the rows. None of this is in the built page.
import ./plan { Plan, Plot }

// The distance from one fence to another, which is negative if they have passed each other.
pub spec fn gap(fences: [Int], from: Int, to: Int) -> Int {
  (fences.get(to) else 0) - (fences.get(from) else 0)
}

pub spec fn area(plot: Plot, uprights: [Int], levels: [Int]) -> Int {
  gap(uprights, plot.left, plot.right) * gap(levels, plot.top, plot.bottom)
}

pub proof fn areas_add_up(plan: Plan, uprights: [Int], levels: [Int]) {
  claim plan.plots.sum(plot => area(plot, uprights, levels))
    == gap(uprights, 0, plan.columns) * gap(levels, 0, plan.rows)

  sweep_down(plan, uprights, levels, plan.rows)
}

// How much of row y the plot has, to the left of upright fence x.
spec fn width_before(plot: Plot, uprights: [Int], x: Int, y: Int) -> Int {
  if plot.top <= y < plot.bottom { gap(uprights, min(plot.left, x), min(plot.right, x)) } else { 0 }
}

// How much of the plot's area is above level fence y.
spec fn area_above(plot: Plot, uprights: [Int], levels: [Int], y: Int) -> Int {
  gap(uprights, plot.left, plot.right) * gap(levels, min(plot.top, y), min(plot.bottom, y))
}

proof fn sweep_across(plan: Plan, uprights: [Int], x: Int, y: Int) {
  require 0 <= x <= plan.columns and 0 <= y < plan.rows
  claim plan.plots.sum(plot => width_before(plot, uprights, x, y)) == gap(uprights, 0, x)

  if x > 0 {
    sweep_across(plan, uprights, x - 1, y)
    add_cell(plan.plots, uprights, x - 1, y)
  }
}

proof fn sweep_down(plan: Plan, uprights: [Int], levels: [Int], y: Int) {
  require 0 <= y <= plan.rows
  claim plan.plots.sum(plot => area_above(plot, uprights, levels, y))
    == gap(uprights, 0, plan.columns) * gap(levels, 0, y)

  if y > 0 {
    sweep_down(plan, uprights, levels, y - 1)
    sweep_across(plan, uprights, plan.columns, y - 1)
    add_row(plan.plots, uprights, levels, plan.columns, y - 1)
  }
}

// Passing a cell adds its width once for each plot that covers it.
proof fn add_cell(plots: [Plot], uprights: [Int], x: Int, y: Int) {
  require 0 <= x < Int.max_value() and 0 <= y < Int.max_value()
  require every plot in plots { plot.left < plot.right }
  claim plots.sum(plot => width_before(plot, uprights, x + 1, y))
    == plots.sum(plot => width_before(plot, uprights, x, y))
      + plots.count(plot => plot.covers(x, y)) * gap(uprights, x, x + 1)

  if plots.size > 0 { add_cell(plots[..plots.size - 1], uprights, x, y) }
}

// Passing a row adds its height times the width of the plots in it.
proof fn add_row(plots: [Plot], uprights: [Int], levels: [Int], columns: Int, y: Int) {
  require every plot in plots { plot.top < plot.bottom and plot.left < plot.right <= columns }
  claim plots.sum(plot => area_above(plot, uprights, levels, y + 1))
    == plots.sum(plot => area_above(plot, uprights, levels, y))
      + plots.sum(plot => width_before(plot, uprights, columns, y)) * gap(levels, y, y + 1)

  if plots.last() is some(plot) {
    add_row(plots[..plots.size - 1], uprights, levels, columns, y)

    // One plot gains a strip that's as wide as it is, if it's in this row.
    prove area_above(plot, uprights, levels, y + 1)
      == area_above(plot, uprights, levels, y)
        + width_before(plot, uprights, columns, y) * gap(levels, y, y + 1)
  }
}
