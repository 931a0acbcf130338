// Looks for a short run of flips that ends in an approved plan.
import ./edits { Junction }
import ./plan { Plan }
import ./square { Square }
import ./survey { Signature, Survey, survey }
import ./verdict { Verdict, judge }

// No plan with fewer plots than this can be approved, as census.tests shows by trying them all.
pub const fewest_plots = 9

// The search gives up after this many steps, to limit its time and memory.
const max_steps = 500

// A plan that has been reached, and whose own flips haven't been tried yet.
type Lead { plan: Plan, route: List<Junction>, cost: Int }

// The search goes a step at a time, so that the page can keep answering while it runs.
pub type Search {
  known: List<Signature>,
  leads: Heap<Lead>,
  seen: Set<List<Square>>,
  steps: Int = 0,
}

pub type Progress = searching | found(List<Junction>) | stumped

// Gardens that are already `known` are passed over.
pub fn Search.new(plan: Plan, known: [Signature]) -> Search {
  var leads = Heap<Lead>()
  leads.push(Lead { plan, route: [], cost: 0 }, is_cheaper)
  Search { known, leads, seen: Set() }
}

// Tries every flip of the most promising plan so far.
pub fn Search.step(edit self) -> Progress {
  if @steps == max_steps { return :stumped }
  @steps += 1

  lead = @leads.pop(is_cheaper) else return :stumped
  for junction in edits.junctions(lead.plan) {
    solved = survey(edits.flip(lead.plan, junction))
    ground = ground_of(solved)
    if @seen.has(ground) { continue }
    @seen.add(ground)

    (verdict, route) = (judge(solved.squares), (copy lead.route) + [junction])
    if verdict.outcome == :approved and not @known.has(solved.signature()) { return :found(route) }
    @leads.push(Lead { plan: solved.plan, route, cost: cost(route.size, verdict) }, is_cheaper)
  }

  :searching
}

// A plan is promising if it's near and has few offenders.
fn cost(flips: Int, verdict: Verdict) -> Int {
  flips + 2 * (verdict.vanished.size + verdict.tied.size)
}

fn is_cheaper(a: Lead, b: Lead) -> Bool { a.cost < b.cost }

// Plans that differ only in who has which plot aren't worth trying twice.
fn ground_of(solved: Survey) -> List<Square> {
  solved.squares
    .map(square => Square { ..square, owner: 0 })
    .sorted_by(square => (square.x, square.y, square.side))
}
