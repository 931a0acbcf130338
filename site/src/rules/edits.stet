// The changes that a player can make to a plan. Each one reshapes a few plots and leaves it to
// `Plan.of` to number the fences again. Drawing at twice the size leaves room for a new fence
// between any two old ones.
import ./plan { Owner, Plan, Plot, max_plots }

// The way that a fence runs.
pub type Run = upright | level

// A point where a fence ends against another, or against a wall. Just two plots have a corner
// there, one on each side of the fence that ends. `first` is to the left of it, or above it.
pub type Junction {
  pub readonly x: Int,
  pub readonly y: Int,
  pub readonly run: Run,
  pub readonly first: Plot,
  pub readonly second: Plot,
}

// A piece of fence, at twice the plan's size.
pub data Stretch { x1: Int, y1: Int, x2: Int, y2: Int }

pub fn junctions(plan: Plan) -> List<Junction> {
  var found = List<Junction>()
  for first in plan.plots {
    for second in plan.plots {
      if first.right == second.left {
        junction = Junction { x: first.right, y: first.top, run: :upright, first, second }
        if first.top == second.top { found.push(junction) }
        if first.bottom == second.bottom { found.push(Junction { ..junction, y: first.bottom }) }
      }

      if first.bottom == second.top {
        junction = Junction { x: first.left, y: first.bottom, run: :level, first, second }
        if first.left == second.left { found.push(junction) }
        if first.right == second.right { found.push(Junction { ..junction, x: first.right }) }
      }
    }
  }

  found
}

// Whether it's at the top of an upright fence, or at the left of a level one.
pub fn Junction.is_at_start(self) -> Bool { (@x, @y) == (@second.left, @second.top) }

// The piece of fence between the junction's plots, before a flip and after it.
pub fn Junction.swing(self) -> (Stretch, Stretch) {
  (first, second) = @recut()
  (shared_stretch(doubled(@first), doubled(@second)), shared_stretch(first, second))
}

// A junction's two plots make an L or a rectangle, and a flip cuts that shape the other way. This
// gives the two plots after the flip, at twice the plan's size.
fn Junction.recut(self) -> (Plot, Plot) {
  (first, second) = (facing(doubled(@first), @run), facing(doubled(@second), @run))
  (new_first, new_second) = recut_side_by_side(first, second)
  (facing(new_first, @run), facing(new_second, @run))
}

// Swings the fence that ends at one of the plan's junctions through a quarter turn.
pub fn flip(plan: Plan, junction: Junction) -> Plan {
  (first, second) = junction.recut()
  as_plan(with_plot(with_plot(plan.plots.map(doubled), first), second))
}

// Puts a new fence through a plot, and gives the far half to the first gardener who has no plot.
// It's none if that gardener isn't in the plan, or if every gardener is.
pub fn split(plan: Plan, owner: Owner, run: Run) -> Plan? {
  plot = doubled(try plan.plot_of(owner))
  (near, far) = halves(plot, try newcomer(plan), run)
  as_plan(with_plot(plan.plots.map(doubled), near) + [far])
}

// Takes down a fence that has only this plot on one side, so that the plots on its other side
// stretch over the ground. It's none if there's no such fence, as for the middle of a pinwheel.
pub fn remove(plan: Plan, owner: Owner) -> Plan? {
  for run in Run.all {
    plots = plan.plots.map(plot => facing(plot, run))
    if without(plots, owner) is some(rest) { return as_plan(rest.map(plot => facing(plot, run))) }
  }

  none
}

// A junction whose flip lets the plot be removed, if there is one. It needn't be one of its
// corners.
pub fn freeing_flip(plan: Plan, owner: Owner) -> Junction? {
  claim if result is some(junction) {
    junctions(plan).has(junction) and remove(flip(plan, junction), owner) is not none
  }

  claim if result is none {
    every junction in junctions(plan) { remove(flip(plan, junction), owner) is none }
  }

  junctions(plan).first_where(junction => remove(flip(plan, junction), owner) is not none)
}

fn without(plots: [Plot], owner: Owner) -> List<Plot>? {
  gone = try plots.first_where(plot => plot.owner == owner)
  rest = plots.filter(plot => plot.owner != owner)
  if rest.any(plot => plot.right == gone.left) and not rest.any(plot => plot.left == gone.left) {
    return rest.map(plot => if plot.right == gone.left {
      Plot { ..plot, right: gone.right }
    } else {
      plot
    })
  }

  if rest.any(plot => plot.left == gone.right) and not rest.any(plot => plot.right == gone.right) {
    return rest.map(plot => if plot.left == gone.right {
      Plot { ..plot, left: gone.left }
    } else {
      plot
    })
  }

  none
}

// The shorter plot takes the whole width, and the longer one keeps what's left of its own.
fn recut_side_by_side(first: Plot, second: Plot) -> (Plot, Plot) {
  (left, right) = (first.left, second.right)
  if first.top == second.top and first.bottom == second.bottom {
    halves(Plot { ..first, right }, second.owner, :level)
  } else if first.bottom - first.top < second.bottom - second.top {
    (Plot { ..first, right }, clear_of(second, first))
  } else {
    (clear_of(first, second), Plot { ..second, left })
  }
}

fn clear_of(longer: Plot, shorter: Plot) -> Plot {
  if longer.top == shorter.top {
    Plot { ..longer, top: shorter.bottom }
  } else {
    Plot { ..longer, bottom: shorter.top }
  }
}

// The new fence goes at an odd position, where no fence of a doubled plan can be.
fn halves(plot: Plot, far_owner: Owner, run: Run) -> (Plot, Plot) {
  whole = facing(plot, run)
  middle = (whole.left + whole.right) / 4 * 2 + 1
  near = Plot { ..whole, right: middle }
  far = Plot { ..whole, owner: far_owner, left: middle }
  (facing(near, run), facing(far, run))
}

fn shared_stretch(a: Plot, b: Plot) -> Stretch {
  Stretch {
    x1: max(a.left, b.left),
    y1: max(a.top, b.top),
    x2: min(a.right, b.right),
    y2: min(a.bottom, b.bottom),
  }
}

fn newcomer(plan: Plan) -> Owner? {
  for owner in 0..max_plots {
    if plan.plot_of(owner) is none { return owner }
  }

  none
}

// Turns the plot so that a fence with this run is upright. Doing it again turns it back.
fn facing(plot: Plot, run: Run) -> Plot {
  if run == :upright { plot } else { plot.transposed() }
}

fn doubled(plot: Plot) -> Plot {
  Plot {
    owner: plot.owner,
    left: plot.left * 2,
    top: plot.top * 2,
    right: plot.right * 2,
    bottom: plot.bottom * 2,
  }
}

fn with_plot(plots: [Plot], changed: Plot) -> List<Plot> {
  plots.map(plot => if plot.owner == changed.owner { changed } else { plot })
}

fn as_plan(plots: [Plot]) -> Plan {
  Plan.of(plots) else panic("an edit left something that isn't a plan")
}
