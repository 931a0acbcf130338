// What the committee has to say about a plan, as it's read out.
import ./gardeners
import ./plan { Owner }
import ./square { Square }
import ./survey { Survey }
import ./verdict { Verdict }

pub fn objections(verdict: Verdict) -> List<Text> {
  verdict.vanished.map(square => "{gardeners.name(square.owner)}’s plot has vanished.")
    + verdict.ties().map(group => tie(group))
}

// Explains why the garden doesn't look like the sketch, if it doesn't.
pub fn inside_out_note(solved: Survey) -> Text? {
  turned = solved.plan.plots.filter(plot => solved.is_inside_out(plot))
  if turned.is_empty() { return none }
  "Fences slid past each other, so {list_names(turned.map(plot => plot.owner))} got new neighbors."
}

pub fn size(width: Int, height: Int) -> Text { "{width.with_commas()} × {height.with_commas()}" }

fn tie(group: [Square]) -> Text {
  (names, side) = (list_names(group.map(square => square.owner)), group[0].side)
  "{names} {if group.size == 2 { "both" } else { "all" }} have {size(side, side)}."
}

fn list_names(owners: [Owner]) -> Text {
  names = owners.sorted().map(gardeners.name)
  (others, last) = (names[..names.size - 1], names[names.size - 1])
  if others.is_empty() { last } else { "{others.join(", ")} and {last}" }
}
