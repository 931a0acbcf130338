// What the committee has to say about a plan, as it's read out.
import ./edits { Junction, Run }
import ./gardeners
import ./perfect { Perfect }
import ./plan { Owner, Plan }
import ./square { Square }
import ./survey { Survey }
import ./verdict { Verdict }
import ./wish { Wish, fence_length, largest_plot }

pub fn objections(verdict: Verdict) -> List<Text> {
  verdict.vanished.map(square => "{gardeners.name(square.owner)}’s plot has vanished.")
    + verdict.ties().map(group => tie(group))
}

// Explains why the garden doesn't look like the sketch, if it doesn't.
pub fn slid_note(solved: Survey) -> Text? {
  slid = solved.plan.plots.filter(plot => solved.has_slid(plot))
  if slid.is_empty() { return none }
  "Fences slid past each other, so {list_names(slid.map(plot => plot.owner))} got new neighbors."
}

// What it would take to remove a plot that can't be removed as it is.
pub fn hemmed_in_note(plan: Plan, owner: Owner) -> Text {
  advice = match edits.freeing_flip(plan, owner) {
    some(junction) => "Flip the junction {junction_name(junction)} first."
    none => "It takes more than one flip to free it."
  }

  "{gardeners.name(owner)}’s plot is hemmed in. {advice}"
}

// Such as "above Ada and Bram".
pub fn junction_name(junction: Junction) -> Text {
  (first, second) = (gardeners.name(junction.first.owner), gardeners.name(junction.second.owner))
  "{place(junction.run, junction.is_at_start())} {first} and {second}"
}

table place(run: Run, is_at_start: Bool) -> Str {
  :upright | true  => "above"
  :upright | false => "below"
  :level   | true  => "left of"
  :level   | false => "right of"
}

pub fn wording(wish: Wish) -> Text {
  match wish {
    :approval => "Any approved plan"
    :walls(one, other) => "Walls of {size(one, other)}, either way round"
    :largest(owner) => "{gardeners.name(owner)} has the largest plot"
    :apart(one, other) => "{list_names([one, other])} share no fence (a corner isn’t one)"
  }
}

// Says how an approved garden misses the wish, if it does.
pub fn lack(wish: Wish, garden: Perfect) -> Text? {
  if wish.is_met_by(garden) { return none }
  match wish {
    :approval => none
    :walls(one, other) => "The walls should be {size(one, other)}, either way round."
    :largest(owner) => {
      holder = gardeners.name(largest_plot(garden).owner)
      "{holder} has the largest plot, but {gardeners.name(owner)} should have it."
    }
    :apart(one, other) => {
      length = fence_length(garden, one, other)
      "{list_names([one, other])} share a fence of length {length.with_commas()} in the garden."
    }
  }
}

pub fn size(width: Int, height: Int) -> Text { "{width.with_commas()} × {height.with_commas()}" }

pub fn garden_size(solved: Survey) -> Text { size(solved.width, solved.height) }

fn tie(group: [Square]) -> Text {
  (names, side) = (list_names(group.map(square => square.owner)), group[0].side)
  "{names} {if group.size == 2 { "both" } else { "all" }} have {size(side, side)}."
}

fn list_names(owners: [Owner]) -> Text {
  names = owners.sorted().map(gardeners.name)
  (others, last) = (names[..names.size - 1], names[names.size - 1])
  if others.is_empty() { last } else { "{others.join(", ")} and {last}" }
}
