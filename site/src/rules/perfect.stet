import ./plan_code
import ./survey { Survey, is_repeatable, survey }
import ./verdict { is_perfect, judge }

// A garden that the committee has approved. Only these go in the album or become puzzles.
pub type Perfect { pub readonly solved: Survey }
  claim @solved.squares.size > 1 and is_perfect(@solved.squares)

pub fn Perfect.of(solved: Survey) -> Perfect? {
  claim (result is not none) == (solved.squares.size > 1 and is_perfect(solved.squares))
  claim if result is some(garden) { garden.solved == solved }

  if judge(solved.squares).outcome != :approved { return none }
  Perfect { solved }
}

// Saved codes and links aren't trusted, so the plan is solved and judged again.
pub fn Perfect.read(code: Str) -> Perfect? {
  claim match plan_code.read(code) {
    some(plan) => (result is not none) == (judge(survey(plan).squares).outcome == :approved)
    none => result is none
  }

  claim if result is some(garden) { garden.solved.plan == plan_code.read(code) }

  // An approved garden's own code always gives that garden.
  claim every garden: Perfect {
    if plan_code.spells(code.bytes, garden.solved.plan.plots) { result == garden }
  }

  solved = survey(try plan_code.read(code))
  prove every garden: Perfect {
    if garden.solved.plan == solved.plan { garden.solved == solved }
  } by {
    is_repeatable(garden.solved, solved)
  }

  Perfect.of(solved)
}

pub fn Perfect.code(self) -> Text {
  claim plan_code.spells(result.bytes, @solved.plan.plots)

  plan_code.write(@solved.plan)
}

pub fn Perfect.plots(self) -> Int { @solved.squares.size }

// Twins have the same walls and squares, however those are turned or arranged.
pub fn Perfect.is_twin_of(self, other: Perfect) -> Bool {
  claim result == (@solved.signature() == other.solved.signature())

  // Most gardens differ in their walls, and then their sides needn't be sorted.
  max(@solved.width, @solved.height) == max(other.solved.width, other.solved.height)
    and @solved.signature() == other.solved.signature()
}
