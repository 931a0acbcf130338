// What the committee has to say about a plan, as it's read out.
import ./gardeners
import ./perfect { Perfect }
import ./plan { Owner }
import ./square { Square }
import ./survey { Survey }
import ./verdict { Verdict }
import ./wish { Wish, fence_between, largest_plot }

pub fn objections(verdict: Verdict) -> List<Text> {
  verdict.vanished.map(square => "{gardeners.name(square.owner)}’s plot has vanished.")
    + verdict.ties().map(group => tie(group))
}

// Explains why the garden doesn't look like the sketch, if it doesn't.
pub fn inside_out_note(solved: Survey) -> Text? {
  turned = solved.plan.plots.filter(plot => solved.is_inside_out(plot))
  if turned.is_empty() { return none }
  "Fences slid past each other, so {list_names(turned.map(plot => plot.owner))} got new neighbors."
}

pub fn wording(wish: Wish) -> Text {
  match wish {
    :approval => "Any approved plan"
    :walls(one, other) => "Walls of {size(one, other)}, either way round"
    :largest(owner) => "{gardeners.name(owner)} has the largest plot"
    :apart(one, other) => "{list_names([one, other])} share no fence (a corner isn’t one)"
  }
}

// Says how an approved garden misses the wish, if it does.
pub fn lack(wish: Wish, garden: Perfect) -> Text? {
  if wish.is_met_by(garden) { return none }
  match wish {
    :approval => none
    :walls(one, other) => "The walls should be {size(one, other)}, either way round."
    :largest(owner) => {
      holder = gardeners.name(largest_plot(garden).owner)
      "{holder} has the largest plot, but {gardeners.name(owner)} should have it."
    }
    :apart(one, other) => {
      length = fence_between(garden, one, other)
      "{list_names([one, other])} share a fence of length {length.with_commas()} in the garden."
    }
  }
}

pub fn size(width: Int, height: Int) -> Text { "{width.with_commas()} × {height.with_commas()}" }

fn tie(group: [Square]) -> Text {
  (names, side) = (list_names(group.map(square => square.owner)), group[0].side)
  "{names} {if group.size == 2 { "both" } else { "all" }} have {size(side, side)}."
}

fn list_names(owners: [Owner]) -> Text {
  names = owners.sorted().map(gardeners.name)
  (others, last) = (names[..names.size - 1], names[names.size - 1])
  if others.is_empty() { last } else { "{others.join(", ")} and {last}" }
}
