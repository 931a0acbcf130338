// Proves that if every plot is square, the squares tile the garden, even where fences have slid
// past each other. It asks who has one unit of ground, by moving every fence to whichever side of
// that unit it's on. The areas still add up, and now a plot's area is 1 if it has the unit and 0 if
// not. None of this is in the built page.
import ./areas { area, areas_add_up, gap }
import ./plan { Plan, Plot }
import ./square { Square }

// Each unit of ground inside the walls is in just one square, and no other is in any.
pub spec fn is_tiling(squares: [Square], width: Int, height: Int) -> Bool {
  every x: Int {
    every y: Int {
      squares.count(square => square.covers(x, y)) == Int(0 <= x < width and 0 <= y < height)
    }
  }
}

// The first fence is the wall at 0, and the last is the other wall.
pub spec fn spans(fences: [Int], last: Int, length: Int) -> Bool {
  last > 0 and fences.size == last + 1 and fences[0] == 0 and fences[last] == length and length > 0
}

// Each plot has a square of its own, which lies between that plot's four fences. If two of those
// have passed each other, the other two have as well.
pub spec fn are_fenced(squares: [Square], plots: [Plot], uprights: [Int], levels: [Int]) -> Bool {
  squares.size == plots.size and every i, plot in plots {
    squares[i].owner == plot.owner
      and squares[i].x == min(gap(uprights, 0, plot.left), gap(uprights, 0, plot.right))
      and squares[i].y == min(gap(levels, 0, plot.top), gap(levels, 0, plot.bottom))
      and squares[i].side == gap(uprights, plot.left, plot.right).abs()
      and gap(uprights, plot.left, plot.right) == gap(levels, plot.top, plot.bottom)
  }
}

pub proof fn squares_tile(
  plan: Plan,
  uprights: [Int],
  levels: [Int],
  squares: [Square],
  width: Int,
  height: Int,
) {
  require spans(uprights, plan.columns, width) and spans(levels, plan.rows, height)
  require are_fenced(squares, plan.plots, uprights, levels)
  claim is_tiling(squares, width, height)

  prove every x: Int {
    every y: Int {
      squares.count(square => square.covers(x, y)) == Int(0 <= x < width and 0 <= y < height)
    }
  } by {
    (across, down) = (squeezed(uprights, x), squeezed(levels, y))
    areas_add_up(plan, across, down)
    count_by_area(plan.plots, squares, across, down, x, y)
  }
}

// So squares that haven't vanished keep the puzzle's two rules.
pub proof fn tile_is_inside(squares: [Square], width: Int, height: Int, square: Square) {
  require is_tiling(squares, width, height) and squares.has(square) and square.side > 0
  claim square.is_inside(width, height)

  // Its corner is inside, and it stops short of the unit beyond each far wall.
  covered_is_inside(squares, width, height, square, square.x, square.y)
  covered_is_inside(squares, width, height, square, width, square.y)   // The right wall.
  covered_is_inside(squares, width, height, square, square.x, height)  // The bottom wall.
}

proof fn covered_is_inside(
  squares: [Square],
  width: Int,
  height: Int,
  square: Square,
  x: Int,
  y: Int,
) {
  require is_tiling(squares, width, height) and squares.has(square)
  claim if square.covers(x, y) { 0 <= x < width and 0 <= y < height }

  prove if square.covers(x, y) { squares.count(other => other.covers(x, y)) > 0 }
}

pub proof fn tiles_are_clear(squares: [Square], width: Int, height: Int, i: Int, j: Int) {
  require is_tiling(squares, width, height)
  require 0 <= i < squares.size and 0 <= j < squares.size and i != j
  require squares[i].side > 0 and squares[j].side > 0
  claim squares[i].is_clear_of(squares[j])

  (x, y) = (max(squares[i].x, squares[j].x), max(squares[i].y, squares[j].y))
  prove squares.count(square => square.covers(x, y)) <= 1
  prove not (squares[i].covers(x, y) and squares[j].covers(x, y))
}

// Puts each fence at 0 if it's before the unit that starts at `position`, and at 1 if it's after.
spec fn squeezed(fences: [Int], position: Int) -> [Int] {
  fences.map(fence => if fence > position { 1 } else { 0 })
}

proof fn count_by_area(
  plots: [Plot],
  squares: [Square],
  across: [Int],
  down: [Int],
  x: Int,
  y: Int,
) {
  require squares.size == plots.size
  require every i, plot in plots { area(plot, across, down) == Int(squares[i].covers(x, y)) }
  claim squares.count(square => square.covers(x, y)) == plots.sum(plot => area(plot, across, down))

  if plots.size > 0 {
    count_by_area(plots[..plots.size - 1], squares[..plots.size - 1], across, down, x, y)
  }
}
