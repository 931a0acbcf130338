// Tries every arrangement of up to nine plots, and compares the counts with published ones.
import ./plan { Plan }
import ./samples { arrangements }
import ./survey { survey }
import ./verdict { judge }

fn approved_sizes(plans: [Plan]) -> List<(Int, Int)> {
  var sizes = Set<(Int, Int)>()
  for plan in plans {
    solved = survey(plan)
    if judge(solved.squares).outcome == :approved { sizes.add((solved.width, solved.height)) }
  }

  sizes.keys().sorted()
}

test "flips reach every arrangement of up to eight plots, and none is approved" {
  set_time_limit(120s)
  baxter_numbers = [1, 2, 6, 22, 92, 422, 2074, 10754]
  for i, expected in baxter_numbers {
    plans = arrangements(i + 1)
    expect plans.size == expected and approved_sizes(plans).is_empty()
  }
}

test "nine plots make just two gardens, each either way up" {
  set_time_limit(120s)
  plans = arrangements(9)
  expect plans.size == 58202
  expect approved_sizes(plans) == [(32, 33), (33, 32), (61, 69), (69, 61)]
}
