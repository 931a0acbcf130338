import test_tabs { BrowserTab, css, open_tab }
import ../rules/edits
import ../rules/plan_code
import ../rules/samples { stirred }
import ../steps { choose, flip, garden_size, open_sketch, sides, stamp }

with test_tabs

test "a garden is split up from a single plot" {
  tab = open_tab("/")
  tab.click("Start afresh")
  expect (stamp(tab), garden_size(tab)) == ("Pending", "1 × 1")
  tab.click("Split down")
  expect (stamp(tab), garden_size(tab)) == ("Refused", "2 × 1")
  choose(tab, "Bram")
  tab.click("Split across")
  expect (garden_size(tab), sides(tab)) == ("3 × 2", "2 1 1")
  expect tab.texts(css(".objections li")) == ["Bram and Cleo both have 1 × 1."]
}

test "starting afresh can be undone, even after two presses" {
  tab = open_tab("/")
  tab.double_click("Start afresh")
  tab.click("Undo")
  expect garden_size(tab) == "101 × 94"
}

test "a plot that's picked in the garden can be removed, and then another is chosen" {
  tab = open_tab("/")
  tab.click(css(`.bed[data-owner="Edith"]`))
  expect tab.texts(css(".whose")) == ["Edith’s plot"]
  tab.click("Remove")
  expect tab.texts(css(".rough span")).join(" ") == "Ada Bram Cleo Dev Femi Greta Hugo Ines Jun"
  expect tab.texts(css(".whose")) == ["Ada’s plot"]
}

test "a plot that can't be removed stays, and the page says why" {
  tab = open_tab("/")
  choose(tab, "Ines")
  tab.click("Remove")
  expect tab.is_visible("Ines’s plot is hemmed in. Flip the junction above Femi and Greta first.")
  expect tab.is_disabled("Undo")
  tab.click("Start afresh")
  tab.click("Remove")
  expect tab.is_visible("The last plot has to stay.")
}

// The junction that Remove's notice names, if it names one.
fn advised_junction(tab: BrowserTab) -> Text? {
  notice = tab.texts(css(".toast")).join("")
  (junction, _) = (try notice.cut_text("Flip the junction ").1).cut_text(" first.")
  junction
}

test "Remove names a junction whose flip frees the plot" {
  tab = open_tab("/")
  choose(tab, "Femi")
  tab.click("Remove")
  cures: List<Text> = [
    "above Ada and Bram", "below Ada and Femi", "left of Ada and Hugo", "left of Bram and Femi",
    "right of Bram and Greta", "above Femi and Greta", "below Ines and Greta",
  ]

  expect cures.any(cure => advised_junction(tab) == cure)
  flip(tab, [advised_junction(tab) else panic("it named one")])
  tab.click("Remove")
  expect tab.texts(css(".rough span")).join(" ") == "Ada Bram Cleo Dev Edith Greta Hugo Ines Jun"
}

test "or it says that one flip won't do" {
  tab = open_sketch("A0435B2233C2041D4061E1023F0334G2162H3255I5265J0013")
  choose(tab, "Bram")
  tab.click("Remove")
  expect tab.is_visible("Bram’s plot is hemmed in. It takes more than one flip to free it.")
  expect (garden_size(tab), tab.count(css(".rough"))) == ("76 × 71", 10) and tab.is_disabled("Undo")
}

test "whenever Remove refuses, it changes nothing and its advice is true" {
  set_time_limit(120s)

  // These have hemmed-in plots, and one of the last plan's takes more than one flip.
  (seed, plots) = each((5, 14), (18, 14), (22, 14), (1, 26), (17, 26), (19, 26))
  plan = stirred(seed, plots)
  hemmed = plan.plots.map(plot => plot.owner).filter(owner => edits.remove(plan, owner) is none)
  expect not hemmed.is_empty()
  flipped = edits.junctions(plan).map(junction => edits.flip(plan, junction))
  tab = open_sketch(plan_code.write(plan))
  before = sides(tab)
  for owner in hemmed {
    name = gardeners.name(owner)
    choose(tab, name)
    tab.click("Remove")
    expect sides(tab) == before and tab.is_disabled("Undo")
    advice = advised_junction(tab)
    expect (advice is none) == flipped.all(next => edits.remove(next, owner) is none)
    expect (advice is none) == tab.has_text(css(".toast"), "more than one flip")
    tab.click("Dismiss")
    if advice is some(junction) {
      flip(tab, [junction])
      tab.click("Remove")
      expect tab.count(css(".rough")) == plan.plots.size - 1
        and tab.texts(css(".whose")) != ["{name}’s plot"]
      for _ in 0..2 { tab.click("Undo") }
      tab.reload()
    }
  }
}

test "splitting stops when the gardeners run out" {
  tab = open_tab("/")
  for _ in 0..17 { tab.click("Split down") }
  expect tab.count(css(".rough")) == 26
  expect tab.is_visible("All 26 gardeners have a plot already.")
}

test "the keys do what the buttons do" {
  tab = open_tab("/")
  tab.click("Start afresh")
  for key in ["d", "a"] { tab.press(key) }
  expect sides(tab) == "1 2 1"
  tab.press("r")
  expect sides(tab) == "1 1"
  tab.press("ctrl+z")
  expect sides(tab) == "1 2 1"
  tab.press("ctrl+shift+z")
  expect sides(tab) == "1 1"
}

test "a split keeps the choice where it is, even if it brings a removed gardener back" {
  tab = open_tab("/")
  for step in ["Remove", "Split down"] { tab.click(step) }
  expect tab.texts(css(".whose")) == ["Bram’s plot"]
}
