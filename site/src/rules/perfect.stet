import ./plan_code
import ./survey { Survey, survey }
import ./verdict { is_perfect, judge }

// A garden that the committee has approved. Only these go in the album or become puzzles.
pub type Perfect { pub readonly solved: Survey }
  claim @solved.squares.size > 1 and is_perfect(@solved.squares)

pub fn Perfect.of(solved: Survey) -> Perfect? {
  claim (result is not none) == (solved.squares.size > 1 and is_perfect(solved.squares))
  claim if result is some(garden) { garden.solved == solved }

  if judge(solved.squares).outcome != :approved { return none }
  Perfect { solved }
}

// Saved codes and links aren't trusted, so the plan is solved and judged again.
pub fn Perfect.read(code: Str) -> Perfect? { Perfect.of(survey(try plan_code.read(code))) }

pub fn Perfect.code(self) -> Text { plan_code.write(@solved.plan) }

pub fn Perfect.plots(self) -> Int { @solved.squares.size }
