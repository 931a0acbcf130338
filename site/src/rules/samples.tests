// Plans for the other tests to use.
import random
import ./edits { Run }
import ./hints { Search }
import ./perfect { Perfect }
import ./plan { Owner, Plan, Plot, max_plots }
import ./plan_code
import ./square { Square }
import ./survey { survey }

// Reads a picture in which each letter is a patch of that gardener's plot.
pub fn plots_in(picture: [Str]) -> List<Plot> {
  var plots = Map<Int, Plot>()
  for y, row in picture {
    for x, letter in row.bytes {
      owner = Owner(Int(letter - 'A'))
      edit plot = plots.get_or_insert(owner, Plot { owner, left: x, top: y, right: x, bottom: y })
      (plot.right, plot.bottom) = (x + 1, y + 1)
    }
  }

  plots.values().sorted_by(plot => plot.owner)
}

pub fn drawn(picture: [Str]) -> Plan {
  Plan.of(plots_in(picture)) else panic("the picture isn't a plan")
}

pub fn pinwheel() -> Plan { drawn(["AAB", "DEB", "DCC"]) }

// The numbers choose among whatever plots or junctions there are by then.
pub type Step = split(u8, Run) | flip(u8) | remove(u8)

// The plan that a player gets by starting afresh and taking these steps.
pub fn played(steps: [Step]) -> Plan {
  var plan = Plan.undivided()
  for step in steps { plan = after(plan, step) else plan }
  plan
}

// A plan of exactly this many plots, well stirred.
pub fn stirred(seed: Int, plots: Int) -> Plan {
  var plan = Plan.undivided(), rng = random.new(seed)
  while plan.plots.size < plots {
    plan = after(plan, :split(u8(rng.below(256)), Run.all[rng.below(2)])) else plan
    for _ in 0..3 { plan = after(plan, :flip(u8(rng.below(256)))) else plan }
  }

  plan
}

fn after(plan: Plan, step: Step) -> Plan? {
  match step {
    :split(n, run) => edits.split(plan, plan.plots[Int(n) % plan.plots.size].owner, run)
    :remove(n) => edits.remove(plan, plan.plots[Int(n) % plan.plots.size].owner)
    :flip(n) => {
      junctions = edits.junctions(plan)
      if junctions.is_empty() { return none }
      edits.flip(plan, junctions[Int(n) % junctions.size])
    }
  }
}

// Moroń's rectangle of 1925, which is 33 by 32.
pub fn nine_squares() -> Plan { drawn(["AABBB", "AACCD", "EFCCD", "EGGHD", "EGGII"]) }

// The squares of Brooks's garden as his mother packed them, which is no mirror of his own way.
pub fn mothers_way() -> List<Square> {
  code = "B0023C2051A5072E2145D4154G5264F6277H0317J1325I4466L1537K3546M3667"
  survey(plan_code.read(code) else panic("it isn't a plan")).squares
}

// A hill climb for the longest wall ended here, at 1,023,536 by 466,131. It's approved, and two of
// its plots are inside out.
pub fn largest() -> Plan {
  code = "A3254B5374C0052D7687Eb1c9F1ccdGa1b3Ha0d1I8698J2a4bK051dL223aM99ccN4788O1b6cP50a3Qc1ddR96b9S0225T486bU689cVd0edW3477X73b6Y152bZ374a"
  plan_code.read(code) else panic("it isn't a plan")
}

pub type PlotCount = Int where 1 <= it <= max_plots

// An approved garden of 12 to 26 plots. In most of them, some fences have slid past each other.
pub fn approved(seed: u16) -> Perfect {
  var plan = stirred(seed, 12 + Int(seed) % 15), search = Search(plan, [])
  var progress = search.step()
  while progress == :searching { progress = search.step() }

  // From a few plans the search gives up, as it's allowed to.
  :found(route) = progress else return approved(seed +% 1)
  for junction in route { plan = edits.flip(plan, junction) }
  Perfect.of(survey(plan)) else panic("the hints didn't lead to approval")
}

// One of the eight ways to turn or mirror a plan, with the plots handed to other gardeners.
pub fn turned(plan: Plan, way: Int) -> Plan {
  plots = plan.plots.map(plot => {
    var it = Plot { ..plot, owner: max_plots - 1 - plot.owner }
    if way % 2 == 1 {
      (it.left, it.right) = (plan.columns - plot.right, plan.columns - plot.left)
    }

    if way / 2 % 2 == 1 {
      (it.top, it.bottom) = (plan.rows - plot.bottom, plan.rows - plot.top)
    }

    if way >= 4 { it.transposed() } else { it }
  })

  Plan.of(plots.reversed()) else panic("it's still a plan")
}

// Adds a plot along the top wall, or along the bottom one. An approved garden is never symmetrical,
// so those are two arrangements of the same squares.
pub fn two_ways(plan: Plan) -> List<Plan> {
  owner = Owner(plan.plots.size)
  lowered = plan.plots.map(plot => Plot { ..plot, top: plot.top + 1, bottom: plot.bottom + 1 })
  [0, plan.rows + 1].map(top => {
    added = Plot { owner, left: 0, top, right: plan.columns, bottom: top + 1 }
    Plan.of(lowered + [added]) else panic("it's still a plan")
  })
}
