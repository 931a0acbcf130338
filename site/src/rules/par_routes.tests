import ./edits
import ./plan { Plan }
import ./plan_code

// Every plan that one more flip leads to, with every route to it.
fn one_flip_on(reached: Map<Plan, List<Text>>) -> Map<Plan, List<Text>> {
  var next = Map<Plan, List<Text>>()
  for plan, routes in reached {
    for junction in edits.junctions(plan) {
      post = plan_code.write_post(junction)
      next.get_or_insert(edits.flip(plan, junction), [])
        .append(routes.map(route => "{route} {post}"))
    }
  }

  next
}

fn winning_routes(commission: Commission, reached: Map<Plan, List<Text>>) -> List<Text> {
  var found = List<Text>()
  for plan, routes in reached {
    if commission.is_met_by(plan) { found.append(routes.map(route => Text(route.trim()))) }
  }

  found.sorted()
}

test "no fewer flips than par meet a commission, and the listed routes are all that make par" {
  set_time_limit(120s)
  commission = Commission.all[each(0..12)]
  var reached = Map<Plan, List<Text>>()
  reached[commission.start()] = [""]
  for _ in 0..commission.par {
    expect winning_routes(commission, reached).is_empty()
    reached = one_flip_on(reached)
  }

  expect not par_routes(commission).is_empty()
  expect winning_routes(commission, reached) == par_routes(commission)
}
