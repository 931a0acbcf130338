// Tries every arrangement of up to nine plots, and compares the counts with published ones.
import ./edits
import ./plan { Plan }
import ./samples { stirred }
import ./survey { survey }
import ./verdict { judge }

// One plan for each arrangement that flips can reach.
pub fn arrangements(plots: Int) -> List<Plan> {
  var found: List<Plan> = [stirred(0, plots)], next = 0
  var seen = Set.of([arrangement_of(found[0])])
  while next < found.size {
    for junction in edits.junctions(copy found[next]) {
      flipped = edits.flip(found[next], junction)
      if seen.add(arrangement_of(flipped)) { found.push(flipped) }
    }

    next += 1
  }

  found
}

// Lists the level fences above and below each plot, numbered in the order that a walk down from the
// top wall meets them. Plans that differ only in where unrelated fences stand give the same list.
fn arrangement_of(plan: Plan) -> List<(Int, Int)> {
  plots = plan.plots.sorted_by(plot => plot.left)
  var met: List<Int> = [0], pairs = List<(Int, Int)>()
  for above in 0..=plan.rows {
    for plot in plots {
      if plot.top != met[above] { continue }
      if not met.has(plot.bottom) { met.push(plot.bottom) }
      pairs.push((above, met.find(plot.bottom) else panic("it was just added")))
    }
  }

  pairs
}

fn approved_sizes(plans: [Plan]) -> List<(Int, Int)> {
  var sizes = Set<(Int, Int)>()
  for plan in plans {
    solved = survey(plan)
    if judge(solved.squares).outcome == :approved { sizes.add((solved.width, solved.height)) }
  }

  sizes.keys().sorted()
}

test "flips reach every arrangement of up to eight plots, and none is approved" {
  set_time_limit(120s)
  baxter_numbers = [1, 2, 6, 22, 92, 422, 2074, 10754]
  for i, expected in baxter_numbers {
    plans = arrangements(i + 1)
    expect plans.size == expected and approved_sizes(plans).is_empty()
  }
}

test "nine plots make just two gardens, each either way up" {
  set_time_limit(120s)
  plans = arrangements(9)
  expect plans.size == 58202
  expect approved_sizes(plans) == [(32, 33), (33, 32), (61, 69), (69, 61)]
}
