// Checks that a par can't be beaten, by a search that's proved to miss no attempt. It's too slow
// for the build to run, so pars.tests runs it on every commission. The page never calls this.
import ./attempt { Attempt, is_flip }
import ./commission { Commission }
import ./edits { Junction }
import ./plan { Plan }

// Whether it takes at least this many flips to meet the commission.
pub fn takes_at_least(commission: Commission, flips: Int) -> Bool {
  claim if result {
    every attempt: Attempt {
      if attempt.commission == commission and attempt.flips < flips {
        not commission.is_met_by(attempt.plans[attempt.flips])
      }
    }
  }

  var reached = Set.of([commission.start()])
  for made in 0..flips {
    invariant if made < flips { has_every_attempt(reached, commission, made) }
    invariant every attempt: Attempt {
      if attempt.commission == commission and attempt.flips < made {
        not commission.is_met_by(attempt.plans[attempt.flips])
      }
    }

    if is_met_by_any(commission, reached) { return false }
    if made + 1 < flips { reached = one_flip_on(reached) }
  }

  true
}

spec fn has_every_attempt(plans: Set<Plan>, commission: Commission, flips: Int) -> Bool {
  every attempt: Attempt {
    if attempt.commission == commission and 0 <= flips <= attempt.flips {
      plans.has(attempt.plans[flips])
    }
  }
}

fn is_met_by_any(commission: Commission, plans: Set<Plan>) -> Bool {
  claim result or every plan in plans { not commission.is_met_by(plan) }

  for plan in plans {
    if commission.is_met_by(plan) { return true }
  }

  false
}

fn one_flip_on(plans: Set<Plan>) -> Set<Plan> {
  claim every plan in plans { has_every_flip(result, plan) }

  var next = Set<Plan>()
  for plan in plans {
    invariant every done in plans { _rest.has(done) or has_every_flip(next, done) }

    add_flips(edit next, plan)
  }

  next
}

fn add_flips(edit plans: Set<Plan>, plan: Plan) {
  claim has_every_flip(plans, plan)
  claim every other in old plans { plans.has(other) }

  junctions = edits.junctions(plan)
  for at, junction in junctions {
    invariant every post in junctions[..at] {
      every after: Plan {
        if is_flip(plan, post, after) { plans.has(after) }
      }
    }

    _ = plans.add(edits.flip(plan, junction))
  }
}

spec fn has_every_flip(plans: Set<Plan>, plan: Plan) -> Bool {
  every post: Junction {
    every after: Plan {
      if is_flip(plan, post, after) { plans.has(after) }
    }
  }
}
