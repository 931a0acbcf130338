// Writes a plan as a short word, for saving and for links. Each plot takes five characters: its
// gardener's initial, and its four fences in base 36.
import ./gardeners
import ./plan { Owner, Plan, Plot }

pub fn write(plan: Plan) -> Text { plan.plots.map(write_plot).join("") }

// It's none for anything that isn't a plan, since a link can hold any text at all.
pub fn read(code: Str) -> Plan? {
  var plots = List<Plot>()
  for word in code.bytes.chunks(5) { plots.push(try read_plot(word)) }
  Plan.of(plots)
}

fn write_plot(plot: Plot) -> Text {
  fences = [plot.left, plot.top, plot.right, plot.bottom]
  gardeners.initial(plot.owner) + fences.map(fence => fence.to_radix(36)).join("")
}

fn read_plot(word: [u8]) -> Plot? {
  [initial, left, top, right, bottom] = word else return none
  Plot {
    owner: try Owner.of(Int(initial) - 'A'),
    left: try left.to_digit(36),
    top: try top.to_digit(36),
    right: try right.to_digit(36),
    bottom: try bottom.to_digit(36),
  }
}
