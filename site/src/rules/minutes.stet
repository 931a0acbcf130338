// The committee's objections, as they're read out.
import ./gardeners
import ./square { Square }
import ./verdict { Verdict }

pub fn objections(verdict: Verdict) -> List<Text> {
  verdict.vanished.map(square => "{gardeners.name(square.owner)}’s plot has vanished.")
    + verdict.ties().map(group => tie(group))
}

pub fn size(width: Int, height: Int) -> Text { "{width.with_commas()} × {height.with_commas()}" }

fn tie(group: [Square]) -> Text {
  names = group.map(square => gardeners.name(square.owner)).sorted()
  (last, others) = (names[names.size - 1], names[..names.size - 1])
  both = if names.size == 2 { "both" } else { "all" }
  "{others.join(", ")} and {last} {both} have {size(group[0].side, group[0].side)}."
}
