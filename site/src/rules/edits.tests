import ./samples { Step, drawn, pinwheel, played, stirred }

fn flipped_at(plan: Plan, x: Int, y: Int) -> Plan {
  junction = junctions(plan).first_where(found => (found.x, found.y) == (x, y))
  flip(plan, junction else panic("there's no junction there"))
}

// A plan's plots are in no special order.
fn plots_of(plan: Plan?) -> List<Plot> {
  (plan else panic("the edit was refused")).plots.sorted_by(plot => plot.owner)
}

test "a split gives the far half to a newcomer" {
  expect split(Plan.undivided(), 0, :upright) == drawn(["AB"])
  expect split(Plan.undivided(), 0, :level) == drawn(["A", "B"])
  expect plots_of(split(drawn(["AC"]), 2, :level)) == drawn(["AC", "AB"]).plots
}

test "a split never lines up with the fence next door" {
  expect split(drawn(["AB", "CB"]), 1, :level) == drawn(["AB", "CB", "CD"])
}

test "a split needs a plot, and a gardener to spare" {
  expect split(pinwheel(), 9, :level) is none
  expect split(stirred(1, 25), 0, :level) is not none
  expect split(stirred(1, 26), 0, :level) is none
}

test "a flip cuts an L the other way" {
  expect flipped_at(drawn(["AB", "CB"]), 1, 0) == drawn(["AA", "CB"])
  expect flipped_at(drawn(["AB", "CB"]), 1, 2) == drawn(["AB", "CC"])
  expect flipped_at(drawn(["AA", "CB"]), 2, 1) == drawn(["AB", "CB"])
  expect flipped_at(drawn(["AA", "CB"]), 0, 1) == drawn(["CA", "CB"])
}

test "a flip turns the fence between two plots that make a rectangle" {
  expect flipped_at(drawn(["AB"]), 1, each(0, 1)) == drawn(["A", "B"])
  expect flipped_at(drawn(["A", "B"]), each(0, 1), 1) == drawn(["AB"])
}

test "the neighbors stretch over a plot that's removed" {
  expect remove(drawn(["AB", "CB"]), 1) == drawn(["A", "C"])
  expect remove(drawn(["AB", "CB"]), 0) == drawn(["CB"])
  expect remove(pinwheel(), 0) == drawn(["DEB", "DCC"])
}

test "the last plot stays, and so does the middle of a pinwheel" {
  expect remove(Plan.undivided(), 0) is none
  expect remove(pinwheel(), 4) is none
}

test "every fence has a junction at each end" (steps: List<Step>) {
  plan = played(steps)
  points = junctions(plan).map(junction => (junction.x, junction.y))
  expect points.size == 2 * (plan.plots.size - 1) and Set.of(points).size == points.size
}

test "every edit of a plan of any size gives a plan" {
  plan = stirred(each(0..4), each(1..=max_plots))
  for junction in junctions(plan) {
    flipped = flip(plan, junction)
    expect flipped != plan and flipped.plots.size == plan.plots.size
  }

  for plot in plan.plots {
    if remove(plan, plot.owner) is some(smaller) {
      expect smaller.plots.size == plan.plots.size - 1 and smaller.plot_of(plot.owner) is none
    }

    for run in Run.all {
      expect (split(plan, plot.owner, run) is none) == (plan.plots.size == max_plots)
    }
  }
}
