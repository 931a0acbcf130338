// Plans for the other tests to use.
import ./plan { Owner, Plan, Plot }

// Reads a picture in which each letter is a patch of that gardener's plot.
pub fn plots_in(picture: [Str]) -> List<Plot> {
  var plots = Map<Int, Plot>()
  for y, row in picture {
    for x, letter in row.bytes {
      owner = Owner(Int(letter - 'A'))
      edit plot = plots.get_or_insert(owner, Plot { owner, left: x, top: y, right: x, bottom: y })
      (plot.right, plot.bottom) = (x + 1, y + 1)
    }
  }

  plots.values().sorted_by(plot => plot.owner)
}

pub fn drawn(picture: [Str]) -> Plan {
  Plan.of(plots_in(picture)) else panic("the picture isn't a plan")
}

pub fn pinwheel() -> Plan { drawn(["AAB", "DEB", "DCC"]) }
