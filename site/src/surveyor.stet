// Finds hints for the plan on the workbench. Advice is about one plan or one route, so it stops
// showing by itself as soon as the player goes another way.
import ./rules/edits { Junction }
import ./rules/hints { Search, fewest_plots }
import ./rules/plan { Plan }
import ./rules/survey { Signature }
import ./shelf
import ./workbench

pub type Advice = thinking | flip(junction: Junction, flips_left: Int) | split(more: Int) | stumped

data Tip { plan: Plan, advice: Advice }

var tips: List<Tip> = []

// The tips lead to a garden that wasn't among these, so they only hold until the album changes.
var known: List<Signature> = []

pub live advice = if @known == shelf.signatures {
  @tips.first_where(tip => tip.plan == workbench.plan)?.advice
} else {
  none
}

// Asks for a hint, or puts away the one that's showing.
pub fn toggle() {
  if @advice is none {
    ask(copy workbench.plan)
  } else {
    ask.stop()
    @tips = []
  }
}

action ask(plan: Plan) {
  restart if running

  @known = shelf.signatures
  if plan.plots.size < fewest_plots {
    @tips = [Tip { plan, advice: :split(fewest_plots - plan.plots.size) }]
    return
  }

  @tips = [Tip { plan, advice: :thinking }]
  var search = Search(plan, @known)
  var progress = search.step()
  while progress == :searching {
    // Pausing lets the page draw, and hear clicks.
    await sleep(1ms)
    if workbench.plan != plan {
      @tips = []
      return
    }

    progress = search.step()
  }

  @tips = if progress is :found(route) {
    tips_along(plan, route)
  } else {
    [Tip { plan, advice: :stumped }]
  }
}

fn tips_along(start: Plan, route: [Junction]) -> List<Tip> {
  var plan = start, found = List<Tip>()
  for i, junction in route {
    found.push(Tip { plan: copy plan, advice: :flip(junction, route.size - i) })
    plan = edits.flip(plan, junction)
  }

  found
}
