import ./samples { drawn, pinwheel, plots_in }

test "a plan keeps only the order of its fences" {
  plan = drawn(["AAAAB", "AAAAB", "CCCCB"])
  expect (plan.columns, plan.rows) == (2, 2)
  expect plan.plot_of(2) == Plot { owner: 2, left: 0, top: 1, right: 1, bottom: 2 }
  expect plan == drawn(["AB", "CB"])
}

test "a pinwheel is a plan, though no fence runs from wall to wall" {
  expect pinwheel().plots.size == 5
}

test "fences may not cross or line up" {
  expect Plan.of(plots_in(["AB", "CD"])) is none
  expect Plan.of(plots_in(["ABC", "DBE"])) is none
}

test "plots have to fill the garden exactly once" {
  plots = pinwheel().plots
  expect Plan.of(plots[..4]) is none
  expect Plan.of(plots[..4] + [Plot { ..plots[4], left: 0 }]) is none
  expect Plan.of(plots[..4] + [Plot { ..plots[4], left: 2, right: 1 }]) is none
  expect Plan.of([]) is none
}

test "nobody has two plots" {
  expect Plan.of(plots_in(["AB"]).map(plot => Plot { ..plot, owner: 0 })) is none
}

test "any plots at all can be offered" (plots: List<Plot>) {
  if Plan.of(plots) is some(plan) { expect plan.plots.size == plots.size }
}
