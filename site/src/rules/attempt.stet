// One try at a commission, from its start or a Restart. It can only be changed by flips, so its
// count is always the true length of the way to its plan.
import json { Json }
import ./awards { Award }
import ./commission { Commission }
import ./edits { Junction }
import ./par_routes { par_routes }
import ./plan { Plan }
import ./plan_code

// `posts` has every flip, and those from `flips` on have been undone. `plans` has the start, and
// then the plan after each.
pub type Attempt {
  pub readonly commission: Commission,
  pub readonly posts: List<Junction>,
  pub readonly plans: List<Plan>,
  pub readonly flips: Int,
  pub readonly has_help: Bool,
}
  claim 0 <= @flips <= @posts.size and @plans.size == @posts.size + 1
  claim plan_code.read(@commission.code) == @plans[0]
  claim every i, post in @posts { is_flip(@plans[i], post, @plans[i + 1]) }

// Whether `before` has that post, and flipping it gives `after`.
pub spec fn is_flip(before: Plan, post: Junction, after: Plan) -> Bool {
  (edits.junctions(before) returns _ and edits.junctions(before).has(post))
    and (edits.flip(before, post) returns _ and edits.flip(before, post) == after)
}

pub fn Attempt.new(commission: Commission) -> Attempt {
  claim result.commission == commission and result.posts.is_empty() and not result.has_help

  Attempt { commission, posts: [], plans: [commission.start()], flips: 0, has_help: false }
}

pub fn Attempt.plan(self) -> Plan { @plans[@flips] }

pub fn Attempt.can_undo(self) -> Bool { @flips > 0 }

pub fn Attempt.can_redo(self) -> Bool { @flips < @posts.size }

// Returns false if the plan has no such junction.
pub fn Attempt.flip(edit self, junction: Junction) -> Bool {
  claim result == edits.junctions(old @plan()).has(junction)
  claim (@commission, @has_help) == old (@commission, @has_help)
  claim if result {
    @flips == old @flips + 1 and @posts == (old @posts)[..old @flips] + [junction]
  } else {
    identical(self, old self)
  }

  if not edits.junctions(@plans[@flips]).has(junction) { return false }
  next = edits.flip(@plans[@flips], junction)
  @posts.truncate(@flips)
  @plans.truncate(@flips + 1)
  @posts.push(junction)
  @plans.push(next)
  @flips += 1
  true
}

pub fn Attempt.undo(edit self) -> Bool {
  claim result == (old @flips > 0)
  claim identical(self, Attempt { ..old self, flips: @flips })
    and @flips == old @flips - Int(result)

  if not @can_undo() { return false }
  @flips -= 1
  true
}

pub fn Attempt.redo(edit self) -> Bool {
  claim result == (old @flips < (old @posts).size)
  claim identical(self, Attempt { ..old self, flips: @flips })
    and @flips == old @flips + Int(result)

  if not @can_redo() { return false }
  @flips += 1
  true
}

pub type Hint = flip(Junction) | out_of_reach

// Either answer counts as help.
pub fn Attempt.take_hint(edit self) -> Hint {
  claim identical(self, Attempt { ..old self, has_help: true })

  @has_help = true
  so_far = @posts[..@flips].map(post => "{plan_code.write_post(post)} ").join("")
  for route in par_routes(@commission) {
    rest = route.strip_prefix(so_far) else continue
    post = plan_code.read_post(rest.cut(' ').0, @plan())
    return :flip(post else panic("a par route has a post that isn't there"))
  }

  :out_of_reach
}

// What the attempt wins as it stands.
pub fn Attempt.award(self) -> Award? {
  claim (result is not none) == @commission.is_met_by(@plans[@flips])
  claim if result is some(award) {
    award.number == @commission.number()
      and award.flips == @flips
      and (award.medal == :gold) == (@flips == @commission.par and not @has_help)
  }

  if not @commission.is_met_by(@plans[@flips]) { return none }
  is_gold = @flips == @commission.par and not @has_help
  Award {
    number: @commission.number(),
    medal: if is_gold { :gold } else { :silver },
    flips: @flips,
  }
}

// No plan is saved, so an attempt that's read back has to get to its own by flips again.
pub data SavedAttempt { posts: List<Text>, flips: Int, has_help: Bool }
SavedAttempt is Json

pub fn Attempt.saved(self) -> SavedAttempt {
  SavedAttempt { posts: @posts.map(plan_code.write_post), flips: @flips, has_help: @has_help }
}

// A garbled attempt starts over.
pub fn Attempt.resumed(commission: Commission, saved: SavedAttempt) -> Attempt {
  var attempt = Attempt(commission)
  for code in saved.posts {
    junction = plan_code.read_post(code, attempt.plan()) else return Attempt(commission)
    _ = attempt.flip(junction)
  }

  if not (0 <= saved.flips <= attempt.posts.size) { return Attempt(commission) }
  Attempt { ..attempt, flips: saved.flips, has_help: saved.has_help }
}
