// Plans for the other tests to use.
import random
import ./edits { Run }
import ./plan { Owner, Plan, Plot }

// Reads a picture in which each letter is a patch of that gardener's plot.
pub fn plots_in(picture: [Str]) -> List<Plot> {
  var plots = Map<Int, Plot>()
  for y, row in picture {
    for x, letter in row.bytes {
      owner = Owner(Int(letter - 'A'))
      edit plot = plots.get_or_insert(owner, Plot { owner, left: x, top: y, right: x, bottom: y })
      (plot.right, plot.bottom) = (x + 1, y + 1)
    }
  }

  plots.values().sorted_by(plot => plot.owner)
}

pub fn drawn(picture: [Str]) -> Plan {
  Plan.of(plots_in(picture)) else panic("the picture isn't a plan")
}

pub fn pinwheel() -> Plan { drawn(["AAB", "DEB", "DCC"]) }

// The numbers choose among whatever plots or junctions there are by then.
pub type Step = split(u8, Run) | flip(u8) | remove(u8)

// The plan that a player gets by starting afresh and taking these steps.
pub fn played(steps: [Step]) -> Plan {
  var plan = Plan.undivided()
  for step in steps { plan = after(plan, step) else plan }
  plan
}

// A plan of exactly this many plots, well stirred.
pub fn stirred(seed: Int, plots: Int) -> Plan {
  var plan = Plan.undivided(), rng = random.new(seed)
  while plan.plots.size < plots {
    plan = after(plan, :split(u8(rng.below(256)), Run.all[rng.below(2)])) else plan
    for _ in 0..3 { plan = after(plan, :flip(u8(rng.below(256)))) else plan }
  }

  plan
}

fn after(plan: Plan, step: Step) -> Plan? {
  match step {
    :split(n, run) => edits.split(plan, plan.plots[Int(n) % plan.plots.size].owner, run)
    :remove(n) => edits.remove(plan, plan.plots[Int(n) % plan.plots.size].owner)
    :flip(n) => {
      junctions = edits.junctions(plan)
      if junctions.is_empty() { return none }
      edits.flip(plan, junctions[Int(n) % junctions.size])
    }
  }
}

// Moroń's rectangle of 1925, which is 33 by 32.
pub fn nine_squares() -> Plan { drawn(["AABBB", "AACCD", "EFCCD", "EGGHD", "EGGII"]) }
