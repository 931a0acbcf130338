// A plan says who borders whom, and nothing about lengths. Its upright fences are numbered from
// left to right and its level fences from top to bottom, and a plot names the four around it.
import ./numbering { are_numbered, in_order, number_of }

// There is one gardener for each letter of the alphabet.
pub const max_plots = 26

pub type Owner = Int where 0 <= it < max_plots

pub data Plot { key owner: Owner, left: Int, top: Int, right: Int, bottom: Int }

// The garden's walls are the upright fences 0 and `columns`, and the level fences 0 and `rows`.
pub type Plan { pub readonly columns: Int, pub readonly rows: Int, pub readonly plots: List<Plot> }
  claim 1 <= @plots.size <= max_plots and @columns >= 1 and @rows >= 1
  claim every plot in @plots { plot.is_within(@columns, @rows) }
  // No ground is left over, and none belongs to two plots.
  claim every y in 0..@rows {
    every x in 0..@columns { @plots.count(plot => plot.covers(x, y)) == 1 }
  }
  // Each fence adds one plot, and no number is skipped.
  claim @plots.size == @columns + @rows - 1
  claim are_numbered(uprights_of(@plots), @columns) and are_numbered(levels_of(@plots), @rows)
  // Nobody has two plots, so a plot can be looked up by its owner.
  claim @plots.all_distinct(plot => plot.owner)

pub fn Plot.is_within(self, columns: Int, rows: Int) -> Bool {
  0 <= @left < @right <= columns and 0 <= @top < @bottom <= rows
}

// Whether the plot has the ground just right of upright fence x and just below level fence y.
pub fn Plot.covers(self, x: Int, y: Int) -> Bool { @left <= x < @right and @top <= y < @bottom }

// Swaps across with down, so that a rule written for upright fences serves level ones too.
pub fn Plot.transposed(self) -> Plot {
  Plot { owner: @owner, left: @top, top: @left, right: @bottom, bottom: @right }
}

// The garden before anyone has put up a fence.
pub fn Plan.undivided() -> Plan {
  Plan.of([Plot { owner: 0, left: 0, top: 0, right: 1, bottom: 1 }])
    else panic("one plot is a plan")
}

// Makes a plan from plots drawn at any scale, of which only the order of the fences is kept. It's
// none unless they fill a rectangle, have different owners, and no two fences cross or line up.
pub fn Plan.of(drawn: [Plot]) -> Plan? {
  // Everybody keeps their plot, and their place in the list.
  claim if result is some(plan) { owners(plan.plots) == owners(drawn) }

  // Every plan is accepted, just as it is.
  claim every plan: Plan {
    if plan.plots == drawn { result == plan }
  }

  if not (1 <= drawn.size <= max_plots) { return none }
  if Set.of(drawn.map(plot => plot.owner)).size != drawn.size { return none }

  uprights = in_order(drawn.map(plot => plot.left) + drawn.map(plot => plot.right))
  levels = in_order(drawn.map(plot => plot.top) + drawn.map(plot => plot.bottom))
  (columns, rows) = (uprights.size - 1, levels.size - 1)
  plots = drawn.map(plot => renumbered(plot, uprights, levels))

  // Each fence's number leads back to where it was drawn.
  prove every i, plot in plots {
    uprights.get(plot.left) == drawn[i].left
      and uprights.get(plot.right) == drawn[i].right
      and levels.get(plot.top) == drawn[i].top
      and levels.get(plot.bottom) == drawn[i].bottom
  }

  prove owners(plots) == owners(drawn)
  proof numbering.by_order(uprights_of(plots), uprights_of(drawn), uprights)
  proof numbering.by_order(levels_of(plots), levels_of(drawn), levels)
  proof same_fences(plots, drawn)

  // Each fence adds one plot. Any more means that fences cross, or that two share a number.
  if columns < 1 or rows < 1 or plots.size != columns + rows - 1 { return none }
  if not fills(plots, columns, rows) { return none }
  Plan { columns, rows, plots }
}

pub fn Plan.plot_of(self, owner: Owner) -> Plot? {
  claim every plot: Plot {
    (result == plot) == (@plots.has(plot) and plot.owner == owner)
  }

  @plots.first_where(plot => plot.owner == owner)
}

pub spec fn owners(plots: [Plot]) -> [Owner] { plots.map(plot => plot.owner) }

spec fn uprights_of(plots: [Plot]) -> [Int] {
  plots.map(plot => plot.left) + plots.map(plot => plot.right)
}

spec fn levels_of(plots: [Plot]) -> [Int] {
  plots.map(plot => plot.top) + plots.map(plot => plot.bottom)
}

proof fn same_fences(a: [Plot], b: [Plot]) {
  require owners(a) == owners(b)
  claim if uprights_of(a) == uprights_of(b) and levels_of(a) == levels_of(b) { a == b } by {
    prove every i, plot in b { a[i] == plot }
  }
}

fn renumbered(plot: Plot, uprights: [Int], levels: [Int]) -> Plot {
  claim result.owner == plot.owner

  Plot {
    owner: plot.owner,
    left: number_of(plot.left, uprights),
    top: number_of(plot.top, levels),
    right: number_of(plot.right, uprights),
    bottom: number_of(plot.bottom, levels),
  }
}

fn fills(plots: [Plot], columns: Int, rows: Int) -> Bool {
  claim result
    == ((every plot in plots { plot.is_within(columns, rows) }) and every y in 0..rows {
      every x in 0..columns { plots.count(plot => plot.covers(x, y)) == 1 }
    })

  if not plots.all(plot => plot.is_within(columns, rows)) { return false }
  for y in 0..rows {
    for x in 0..columns {
      if plots.count(plot => plot.covers(x, y)) != 1 { return false }
    }
  }

  true
}
