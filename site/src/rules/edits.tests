import ./samples { PlotCount, Step, drawn, pinwheel, played, stirred }

fn flipped_at(plan: Plan, x: Int, y: Int) -> Plan {
  junction = junctions(plan).first_where(found => (found.x, found.y) == (x, y))
  flip(plan, junction else panic("there's no junction there"))
}

// A plan's plots are in no special order.
fn plots_of(plan: Plan?) -> List<Plot> {
  (plan else panic("the edit was refused")).plots.sorted_by(plot => plot.owner)
}

test "a split gives the far half to a newcomer" {
  expect split(Plan.undivided(), 0, :upright) == drawn(["AB"])
  expect split(Plan.undivided(), 0, :level) == drawn(["A", "B"])
  expect plots_of(split(drawn(["AC"]), 2, :level)) == drawn(["AC", "AB"]).plots
}

test "a split never lines up with the fence next door" {
  expect split(drawn(["AB", "CB"]), 1, :level) == drawn(["AB", "CB", "CD"])
}

test "a split needs a plot, and a gardener to spare" {
  expect split(pinwheel(), 9, :level) is none
  expect split(stirred(1, 25), 0, :level) is not none
  expect split(stirred(1, 26), 0, :level) is none
}

test "a flip cuts an L the other way" {
  expect flipped_at(drawn(["AB", "CB"]), 1, 0) == drawn(["AA", "CB"])
  expect flipped_at(drawn(["AB", "CB"]), 1, 2) == drawn(["AB", "CC"])
  expect flipped_at(drawn(["AA", "CB"]), 2, 1) == drawn(["AB", "CB"])
  expect flipped_at(drawn(["AA", "CB"]), 0, 1) == drawn(["CA", "CB"])
}

test "a flip turns the fence between two plots that make a rectangle" {
  expect flipped_at(drawn(["AB"]), 1, each(0, 1)) == drawn(["A", "B"])
  expect flipped_at(drawn(["A", "B"]), each(0, 1), 1) == drawn(["AB"])
}

test "the neighbors stretch over a plot that's removed" {
  expect remove(drawn(["AB", "CB"]), 1) == drawn(["A", "C"])
  expect remove(drawn(["AB", "CB"]), 0) == drawn(["CB"])
  expect remove(pinwheel(), 0) == drawn(["DEB", "DCC"])
}

test "the last plot stays, and so does the middle of a pinwheel" {
  expect remove(Plan.undivided(), 0) is none
  expect remove(pinwheel(), 4) is none
}

test "every fence has a junction at each end" (steps: List<Step>) {
  plan = played(steps)
  points = junctions(plan).map(junction => (junction.x, junction.y))
  expect points.size == 2 * (plan.plots.size - 1) and Set.of(points).size == points.size
}

test "every edit of a plan of any size gives a plan" {
  plan = stirred(each(0..4), each(1..=max_plots))
  for junction in junctions(plan) {
    flipped = flip(plan, junction)
    expect flipped != plan and flipped.plots.size == plan.plots.size
  }

  for plot in plan.plots {
    if remove(plan, plot.owner) is some(smaller) {
      expect smaller.plots.size == plan.plots.size - 1 and smaller.plot_of(plot.owner) is none
    }

    for run in Run.all {
      expect (split(plan, plot.owner, run) is none) == (plan.plots.size == max_plots)
    }
  }
}

// Each pair of gardeners whose plots share some fence, with the lower number first.
fn neighbors(plan: Plan) -> List<(Owner, Owner)> {
  var pairs = List<(Owner, Owner)>()
  for a in plan.plots {
    for b in plan.plots {
      across = min(a.right, b.right) - max(a.left, b.left)
      down = min(a.bottom, b.bottom) - max(a.top, b.top)
      if a.owner < b.owner and min(across, down) == 0 and max(across, down) > 0 {
        pairs.push((a.owner, b.owner))
      }
    }
  }

  pairs.sorted()
}

// Who borders whom, among everybody else.
fn neighbors_without(plan: Plan, owners: [Owner]) -> List<(Owner, Owner)> {
  neighbors(plan).filter(((a, b)) => not owners.has(a) and not owners.has(b))
}

fn owners_of(plan: Plan) -> List<Owner> { plan.plots.map(plot => plot.owner) }

test "a flip only changes the borders of its two plots" (seed: u16, plots: PlotCount, pick: u8) {
  plan = stirred(seed, max(plots, 2))
  junction = junctions(plan)[Int(pick) % junctions(plan).size]
  (flipped, pair) = (flip(plan, junction), [junction.first.owner, junction.second.owner])
  expect owners_of(flipped) == owners_of(plan)
  expect neighbors_without(flipped, pair) == neighbors_without(plan, pair)
}

test "a split only changes the borders of its plot" (
  seed: u16,
  plots: PlotCount,
  pick: u8,
  run: Run,
) {
  plan = stirred(seed, min(plots, max_plots - 1))
  (owner, added) = (Owner(Int(pick) % plan.plots.size), Owner(plan.plots.size))
  larger = split(plan, owner, run) else panic("there was a gardener to spare")
  expect owners_of(larger) == owners_of(plan) + [added] and neighbors(larger).has((owner, added))
  expect neighbors_without(larger, [owner, added]) == neighbors_without(plan, [owner])
}

test "a removal parts no other neighbors" (seed: u16, plots: PlotCount) {
  plan = stirred(seed, plots)
  for owner in owners_of(plan) {
    smaller = remove(plan, owner) else continue
    expect owners_of(smaller) == owners_of(plan).filter(other => other != owner)
    now = neighbors(smaller)
    expect neighbors_without(plan, [owner]).all(pair => now.has(pair))
  }
}
