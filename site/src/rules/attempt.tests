fn played(commission: Commission, route: Str) -> Attempt {
  var attempt = Attempt(commission)
  for code in route.words() {
    expect attempt.flip(plan_code.read_post(code, attempt.plan()) else panic("no such post"))
  }

  attempt
}

expect played(:first, "").award() is none and played(:first, "11").award() is none
expect played(:first, "11 04").award() == Award { number: 1, medal: :gold, flips: 2 }

test "a flip of a post that has gone changes nothing" {
  gone = plan_code.read_post("11", Commission.first.start()) else panic("no such post")
  var attempt = played(:first, "11")
  expect not attempt.flip(gone) and attempt == played(:first, "11")
}

// The number chooses among whatever junctions there are by then.
type Step = flip(u8) | undo | redo | reload

test "an attempt agrees with a stack of plans, and reads back as it was saved" (
  commission: Commission,
  steps: List<Step>,
) {
  var attempt = Attempt(commission), plan = commission.start()
  var past = List<Plan>(), future = List<Plan>()
  for step in steps {
    match step {
      :flip(n) => {
        junctions = edits.junctions(plan)
        junction = junctions[Int(n) % junctions.size]
        expect attempt.flip(junction)
        past.push(copy plan)
        future.clear()
        plan = edits.flip(plan, junction)
      }
      :undo => {
        expect attempt.undo() == not past.is_empty()
        if past.pop() is some(earlier) { future.push(replace(edit plan, earlier)) }
      }
      :redo => {
        expect attempt.redo() == not future.is_empty()
        if future.pop() is some(later) { past.push(replace(edit plan, later)) }
      }
      :reload => expect Attempt.resumed(commission, attempt.saved()) == attempt
    }

    expect (attempt.plan(), attempt.flips) == (plan, past.size)
  }
}

test "a garbled attempt starts over" {
  (posts, flips) = each<(List<Text>, Int)>(
    (["11", "04"], 3),
    (["11", "04"], -1),
    (["11", "weeds"], 1),
    (["00"], 1),
    ([], 2),
  )
  expect Attempt.resumed(:first, SavedAttempt { posts, flips, has_help: true }) == Attempt(:first)
}

test "following the hints makes par, for silver" {
  commission = Commission.all[each(0..12)]
  var attempt = Attempt(commission)
  while attempt.take_hint() is :flip(junction) { expect attempt.flip(junction) }
  expect attempt.award()
    == Award { number: commission.number(), medal: :silver, flips: commission.par }
}

// Tries every run of up to this many flips.
fn can_meet(commission: Commission, plan: Plan, flips: Int) -> Bool {
  if flips <= 0 { return flips == 0 and commission.is_met_by(plan) }
  edits.junctions(plan).any(junction => can_meet(commission, edits.flip(plan, junction), flips - 1))
}

// It goes along a par route until two flips are left, and then strays by each pair of flips.
test "a hint marks a post that makes par if there is one, even after an Undo" {
  commission = Commission.all[each(0..12)]
  route = par_routes(commission).last() else panic("there's a route")
  var attempt = played(commission, route)
  for _ in 0..2 { _ = attempt.undo() }
  check_hints(edit attempt)
}

fn check_hints(edit attempt: Attempt) {
  (commission, plan) = (attempt.commission, attempt.plan())
  left = commission.par - attempt.flips
  match attempt.take_hint() {
    :flip(junction) => expect can_meet(commission, edits.flip(plan, junction), left - 1)
    :out_of_reach => expect left == 0 or not can_meet(commission, plan, left)
  }

  if left == 0 { return }
  for junction in edits.junctions(plan) {
    expect attempt.flip(junction)
    check_hints(edit attempt)
    expect attempt.undo()
  }
}
