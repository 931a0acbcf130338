// Proves that a plan has only one solution, apart from its scale, and that a survey has the
// smallest. None of this is in the built page.
import ./areas { area, areas_add_up, gap }
import ./plan { Plan, Plot }
import ./survey { Survey }

// With the fences at these places, every plot is as wide as it's tall.
pub spec fn makes_square(plan: Plan, uprights: [Int], levels: [Int]) -> Bool {
  uprights.size == plan.columns + 1 and levels.size == plan.rows + 1 and every plot in plan.plots {
    gap(uprights, plot.left, plot.right) == gap(levels, plot.top, plot.bottom)
  }
}

// Wherever else the fences could stand in whole numbers, no plot would be smaller than it is in the
// survey, unless the whole garden had no height.
pub proof fn is_smallest(solved: Survey, uprights: [Int], levels: [Int]) {
  require makes_square(solved.plan, uprights, levels) and gap(levels, 0, solved.plan.rows) != 0
  claim every i, plot in solved.plan.plots {
    gap(levels, plot.top, plot.bottom).abs() >= solved.squares[i].side
  }

  height = gap(levels, 0, solved.plan.rows).abs()
  is_only_shape(solved, uprights, levels)
  prove every i, square in solved.squares { square.side * height % solved.height == 0 } by {
    plot = solved.plan.plots[i]
    prove square.side * height == gap(levels, plot.top, plot.bottom).abs() * solved.height
  }

  if height < solved.height { cannot_shrink(solved, height) }
}

// Scaling a survey down to a lower height leaves some side that isn't whole. This is Euclid's
// descent.
proof fn cannot_shrink(solved: Survey, height: Int) {
  require 0 < height < solved.height
  claim any square in solved.squares { square.side * height % solved.height != 0 }
  decreases height

  (times, rest) = (solved.height / height, solved.height % height)
  if rest > 0 { cannot_shrink(solved, rest) } else { has_no_factor(solved, times) }

  prove every square in solved.squares {
    if square.side * height % solved.height == 0 {
      square.side * rest % solved.height == 0 and (rest > 0 or square.side % times == 0)
    }
  }
}

proof fn has_no_factor(solved: Survey, divisor: Int) {
  require 1 < divisor <= solved.height
  claim any square in solved.squares { square.side % divisor != 0 }
}

// Wherever else the fences could stand, the plots would have the survey's proportions.
pub proof fn is_only_shape(solved: Survey, uprights: [Int], levels: [Int]) {
  require makes_square(solved.plan, uprights, levels)

  spec height = gap(levels, 0, solved.plan.rows)
  claim every i, plot in solved.plan.plots {
    gap(levels, plot.top, plot.bottom).abs() * solved.height
      == solved.squares[i].side * height.abs()
  }

  across = difference(uprights, solved.height, solved.uprights, height)
  down = difference(levels, solved.height, solved.levels, height)
  prove every plot in solved.plan.plots {
    gap(across, plot.left, plot.right) == gap(down, plot.top, plot.bottom)
  } by {
    gap_of_difference(uprights, solved.height, solved.uprights, height, plot.left, plot.right)
    gap_of_difference(levels, solved.height, solved.levels, height, plot.top, plot.bottom)
  }

  gap_of_difference(levels, solved.height, solved.levels, height, 0, solved.plan.rows)
  flat_has_no_plots(solved.plan, across, down)
  prove every i, plot in solved.plan.plots {
    gap(levels, plot.top, plot.bottom).abs() * solved.height
      == solved.squares[i].side * height.abs()
  } by {
    gap_of_difference(levels, solved.height, solved.levels, height, plot.top, plot.bottom)
    prove gap(levels, plot.top, plot.bottom) * solved.height
      == gap(solved.levels, plot.top, plot.bottom) * height
  }
}

spec fn difference(a: [Int], a_scale: Int, b: [Int], b_scale: Int) -> [Int] {
  range_list(0, a.size).map(i => (a.get(i) else 0) * a_scale - (b.get(i) else 0) * b_scale)
}

proof fn gap_of_difference(a: [Int], a_scale: Int, b: [Int], b_scale: Int, from: Int, to: Int) {
  require a.size == b.size and 0 <= from < a.size and 0 <= to < a.size
  claim gap(difference(a, a_scale, b, b_scale), from, to)
    == gap(a, from, to) * a_scale - gap(b, from, to) * b_scale
}

// Squares whose areas add up to nothing have all vanished.
proof fn flat_has_no_plots(plan: Plan, uprights: [Int], levels: [Int]) {
  require makes_square(plan, uprights, levels) and gap(levels, 0, plan.rows) == 0
  claim every plot in plan.plots { gap(levels, plot.top, plot.bottom) == 0 }

  areas_add_up(plan, uprights, levels)
}
