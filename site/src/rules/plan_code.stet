// Writes a plan as a short word, for saving and for links. Each plot takes five characters: its
// gardener's initial, and its four fences in base 36.
import ./edits { Junction }
import ./plan { Owner, Plan, Plot }

pub fn write(plan: Plan) -> Text {
  claim spells(result.bytes, plan.plots)

  var code = ""
  for plot in plan.plots {
    code.push(Ascii('A' + plot.owner))
    code.push(digit(plot.left))
    code.push(digit(plot.top))
    code.push(digit(plot.right))
    code.push(digit(plot.bottom))
  }

  code
}

// It's none for anything that isn't a plan, since a link can hold any text at all.
pub fn read(code: Str) -> Plan? {
  // Whatever `write` gave is read back as the same plan.
  claim every plan: Plan {
    if spells(code.bytes, plan.plots) { result == plan }
  }

  // Anything that's read is a whole code, with nothing left over.
  claim if result is some(plan) { code.size == 5 * plan.plots.size }

  if code.size % 5 != 0 { return none }
  var plots = List<Plot>()
  for done in 0..code.size / 5 {
    invariant every plan: Plan {
      if spells(code.bytes, plan.plots) { plots == plan.plots[..done] }
    }

    plots.push(try read_plot(code.bytes[5 * done..5 * done + 5]))
  }

  Plan.of(plots)
}

// A post takes two characters, which are the upright fence and the level one that meet there.
pub fn write_post(junction: Junction) -> Text {
  var code = ""
  code.push(digit(junction.x))
  code.push(digit(junction.y))
  code
}

// It's none unless the plan has a post there.
pub fn read_post(code: Str, plan: Plan) -> Junction? {
  edits.junctions(plan).first_where(junction => write_post(junction) == code)
}

pub proof fn reads_back(plan: Plan) { claim read(write(plan)) == plan }

pub spec fn spells(code: [u8], plots: [Plot]) -> Bool {
  code.size == 5 * plots.size and every i, plot in plots {
    code[5 * i] == 'A' + plot.owner
      and code[5 * i + 1].to_digit(36) == plot.left
      and code[5 * i + 2].to_digit(36) == plot.top
      and code[5 * i + 3].to_digit(36) == plot.right
      and code[5 * i + 4].to_digit(36) == plot.bottom
  }
}

fn digit(fence: Int) -> Ascii {
  require 0 <= fence < 36
  claim result.to_digit(36) == fence

  Ascii(if fence < 10 { '0' + fence } else { 'a' + fence - 10 })
}

fn read_plot(word: [u8]) -> Plot? {
  [initial, left, top, right, bottom] = word else return none
  Plot {
    owner: try Owner.of(Int(initial) - 'A'),
    left: try left.to_digit(36),
    top: try top.to_digit(36),
    right: try right.to_digit(36),
    bottom: try bottom.to_digit(36),
  }
}
