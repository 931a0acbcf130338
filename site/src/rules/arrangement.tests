import ./samples { approved, turned, two_ways }
import ./survey { survey }

test "a garden is the same in every turn and mirror, but not with a part of it moved" (seed: u16) {
  set_time_limit(120s)
  plan = approved(seed).solved.plan
  for way in 0..8 {
    expect is_same_arrangement(survey(turned(plan, way)), survey(plan))
  }

  if plan.plots.size == 26 { return }
  ways = two_ways(plan)
  for way in 0..8 {
    expect not is_same_arrangement(survey(turned(ways[0], way)), survey(ways[1]))
  }
}
