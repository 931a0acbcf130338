fn played(commission: Commission, route: Str) -> Attempt {
  var attempt = Attempt(commission)
  for code in route.words() {
    expect attempt.flip(plan_code.read_post(code, attempt.plan()) else panic("no such post"))
  }

  attempt
}

expect played(:first, "").award() is none and played(:first, "11").award() is none
expect played(:first, "11 04").award() == Award { number: 1, medal: :gold, flips: 2 }

test "a flip of a post that has gone changes nothing" {
  gone = plan_code.read_post("11", Commission.first.start()) else panic("no such post")
  var attempt = played(:first, "11")
  expect not attempt.flip(gone) and attempt == played(:first, "11")
}

// The number chooses among whatever junctions there are by then.
type Step = flip(u8) | undo | redo | reload

test "an attempt agrees with a stack of plans, and reads back as it was saved" (
  commission: Commission,
  steps: List<Step>,
) {
  var attempt = Attempt(commission), plan = commission.start()
  var past = List<Plan>(), future = List<Plan>()
  for step in steps {
    match step {
      :flip(n) => {
        junctions = edits.junctions(plan)
        junction = junctions[Int(n) % junctions.size]
        expect attempt.flip(junction)
        past.push(copy plan)
        future.clear()
        plan = edits.flip(plan, junction)
      }
      :undo => {
        expect attempt.undo() == not past.is_empty()
        if past.pop() is some(earlier) { future.push(replace(edit plan, earlier)) }
      }
      :redo => {
        expect attempt.redo() == not future.is_empty()
        if future.pop() is some(later) { past.push(replace(edit plan, later)) }
      }
      :reload => expect Attempt.resumed(commission, attempt.saved()) == attempt
    }

    expect (attempt.plan(), attempt.flips) == (plan, past.size)
  }
}

test "a garbled attempt starts over" {
  (posts, flips) = each<(List<Text>, Int)>(
    (["11", "04"], 3),
    (["11", "04"], -1),
    (["11", "weeds"], 1),
    (["00"], 1),
    ([], 2),
  )
  expect Attempt.resumed(:first, SavedAttempt { posts, flips, has_help: true }) == Attempt(:first)
}
