// The plans, gardens and puzzles that tests share.
import random
import ./album { Album }
import ./edits { Run }
import ./hints { Search }
import ./packing { Packing }
import ./perfect { Perfect }
import ./plan { Owner, Plan, Plot, max_plots }
import ./plan_code
import ./square { Square }
import ./survey { Signature, Survey, survey }

// Reads a picture in which each letter is a patch of that gardener's plot.
pub fn plots_in(picture: [Str]) -> List<Plot> {
  var plots = Map<Int, Plot>()
  for y, row in picture {
    for x, letter in row.bytes {
      owner = Owner(Int(letter - 'A'))
      edit plot = plots.get_or_insert(owner, Plot { owner, left: x, top: y, right: x, bottom: y })
      (plot.right, plot.bottom) = (x + 1, y + 1)
    }
  }

  plots.values().sorted_by(plot => plot.owner)
}

pub fn drawn(picture: [Str]) -> Plan {
  Plan.of(plots_in(picture)) else panic("the picture isn't a plan")
}

pub fn pinwheel() -> Plan { drawn(["AAB", "DEB", "DCC"]) }

// The numbers choose among whatever plots or junctions there are by then.
pub type Step = split(u8, Run) | flip(u8) | remove(u8)

// The plan that a player gets by starting afresh and taking these steps.
pub fn played(steps: [Step]) -> Plan {
  var plan = Plan.undivided()
  for step in steps { plan = after(plan, step) else plan }
  plan
}

// A plan of exactly this many plots, well stirred.
pub fn stirred(seed: Int, plots: Int) -> Plan {
  var plan = Plan.undivided(), rng = random.new(seed)
  while plan.plots.size < plots {
    plan = after(plan, :split(u8(rng.below(256)), Run.all[rng.below(2)])) else plan
    for _ in 0..3 { plan = after(plan, :flip(u8(rng.below(256)))) else plan }
  }

  plan
}

fn after(plan: Plan, step: Step) -> Plan? {
  match step {
    :split(n, run) => edits.split(plan, plan.plots[Int(n) % plan.plots.size].owner, run)
    :remove(n) => edits.remove(plan, plan.plots[Int(n) % plan.plots.size].owner)
    :flip(n) => {
      junctions = edits.junctions(plan)
      if junctions.is_empty() { return none }
      edits.flip(plan, junctions[Int(n) % junctions.size])
    }
  }
}

// Moroń's rectangle of 1925, which is 33 by 32.
pub fn nine_squares() -> Plan { drawn(["AABBB", "AACCD", "EFCCD", "EGGHD", "EGGII"]) }

pub fn perfect(plan: Plan) -> Perfect { Perfect.of(survey(plan)) else panic("it wasn't approved") }

// Ada's 18 and Bram's 15 are along the top wall, and Edith's 14 and Ines's 9 in the bottom corners.
pub fn nine_garden() -> Perfect { perfect(nine_squares()) }

// Its pieces are 18, 15, 7, 8, 14, 4, 10, 1 and 9, in a garden of 33 by 32.
pub fn empty_packing() -> Packing { Packing(nine_garden()) }

// The squares of Brooks's garden as his mother packed them, which is no mirror of his own way.
pub fn mothers_way() -> List<Square> {
  code = "B0023C2051A5072E2145D4154G5264F6277H0317J1325I4466L1537K3546M3667"
  survey(plan_code.read(code) else panic("it isn't a plan")).squares
}

// A hill climb for the longest wall ended here, at 1,023,536 by 466,131. It's approved, and two of
// its plots have fences that slid past each other.
pub fn largest() -> Plan {
  code = "A3254B5374C0052D7687Eb1c9F1ccdGa1b3Ha0d1I8698J2a4bK051dL223aM99ccN4788O1b6cP50a3Qc1ddR96b9S0225T486bU689cVd0edW3477X73b6Y152bZ374a"
  plan_code.read(code) else panic("it isn't a plan")
}

pub type PlotCount = Int where 1 <= it <= max_plots

// Runs a hint search to its end, and makes the flips that it finds. It's none if the search gives
// up.
pub fn followed(start: Plan, known: [Signature]) -> Survey? {
  var search = Search(start, known), plan = start
  var progress = search.step()
  while progress == :searching { progress = search.step() }
  :found(route) = progress else return none
  for junction in route {
    expect edits.junctions(plan).has(junction)
    plan = edits.flip(plan, junction)
  }

  survey(plan)
}

// An approved garden of 12 to 26 plots. In most of them, some fences have slid past each other.
pub fn approved(seed: u16) -> Perfect {
  // From a few plans the search gives up, as it's allowed to.
  solved = followed(stirred(seed, 12 + Int(seed) % 15), []) else return approved(seed +% 1)
  perfect(solved.plan)
}

// One of the eight ways to turn or mirror a plan, with the plots handed to other gardeners.
pub fn turned(plan: Plan, way: Int) -> Plan {
  plots = plan.plots.map(plot => {
    var it = Plot { ..plot, owner: max_plots - 1 - plot.owner }
    if way % 2 == 1 {
      (it.left, it.right) = (plan.columns - plot.right, plan.columns - plot.left)
    }

    if way / 2 % 2 == 1 {
      (it.top, it.bottom) = (plan.rows - plot.bottom, plan.rows - plot.top)
    }

    if way >= 4 { it.transposed() } else { it }
  })

  Plan.of(plots.reversed()) else panic("it's still a plan")
}

// Adds a plot along the top wall, or along the bottom one. An approved garden is never symmetrical,
// so those are two arrangements of the same squares.
pub fn two_ways(plan: Plan) -> List<Plan> {
  owner = Owner(plan.plots.size)
  lowered = plan.plots.map(plot => Plot { ..plot, top: plot.top + 1, bottom: plot.bottom + 1 })
  [0, plan.rows + 1].map(top => {
    added = Plot { owner, left: 0, top, right: plan.columns, bottom: top + 1 }
    Plan.of(lowered + [added]) else panic("it's still a plan")
  })
}

// One plan for each arrangement that flips can reach.
pub fn arrangements(plots: Int) -> List<Plan> {
  var found: List<Plan> = [stirred(0, plots)], next = 0
  var seen = Set.of([arrangement_of(found[0])])
  while next < found.size {
    for junction in edits.junctions(copy found[next]) {
      flipped = edits.flip(found[next], junction)
      if seen.add(arrangement_of(flipped)) { found.push(flipped) }
    }

    next += 1
  }

  found
}

// Lists the level fences above and below each plot, numbered in the order that a walk down from the
// top wall meets them. Plans that differ only in where unrelated fences stand give the same list.
fn arrangement_of(plan: Plan) -> List<(Int, Int)> {
  plots = plan.plots.sorted_by(plot => plot.left)
  var met: List<Int> = [0], pairs = List<(Int, Int)>()
  for above in 0..=plan.rows {
    for plot in plots {
      if plot.top != met[above] { continue }
      if not met.has(plot.bottom) { met.push(plot.bottom) }
      pairs.push((above, met.find(plot.bottom) else panic("it was just added")))
    }
  }

  pairs
}

// Adds a garden that the album doesn't have yet.
pub fn collect(edit album: Album, plots: Int) {
  start = stirred(album.codes.size, plots)
  found = followed(start, album.signatures()) else panic("no garden was found")
  expect album.add(perfect(found.plan))
}
