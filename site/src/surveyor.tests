import test_tabs { BrowserTab, becomes_true, css, open_tab, wait }
import ./steps { album_count, flip, garden_size, stamp, two_flips }

with test_tabs

fn coaching(tab: BrowserTab) -> Text { tab.texts(css(".coach p")).join("") }

fn ask_for_hint(tab: BrowserTab) {
  tab.click("Hint")
  expect becomes_true(5s, () => coaching(tab) != "The surveyor is pacing it out…")
}

// Ten plots in a row, which is a long way from any approved plan.
fn strips() -> BrowserTab {
  tab = open_tab("/")
  tab.click("Start afresh")
  for _ in 0..9 { tab.click("Split down") }
  tab
}

test "hints lead to a different garden each time" {
  tab = open_tab("/")
  var found = List<Text>()
  for _ in 0..2 {
    ask_for_hint(tab)
    expect coaching(tab) == "Flip the gold post for a garden that’s new to your album."
    tab.click(css(".advised"))
    found.push(garden_size(tab))
    tab.click("Undo")
  }

  expect found.sorted() == ["57 × 55", "65 × 47"]
}

test "the gold post counts down to approval" {
  tab = strips()
  ask_for_hint(tab)
  promised = coaching(tab)
  var flips = 0
  while tab.count(css(".advised")) == 1 {
    tab.click(css(".advised"))
    flips += 1
  }

  expect promised == "Follow the gold post. A new garden is {flips} flips away."
  expect stamp(tab) == "Approved"
}

test "a hint goes when the player takes another way, or puts it away" {
  tab = open_tab("/")
  ask_for_hint(tab)
  tab.click("Split down")
  expect tab.count(css(".advised")) == 0
  tab.click("Undo")
  expect tab.count(css(".advised")) == 1
  tab.click("Hint")
  expect tab.count(css(".advised")) == 0
}

test "it goes when another tab adds a garden to the album" {
  tab = open_tab("/")
  ask_for_hint(tab)
  expect tab.count(css(".advised")) == 1
  flip(open_tab("/commissions/1"), two_flips)
  expect album_count(tab) == "1" and tab.count(css(".advised")) == 0
  expect garden_size(tab) == "101 × 94"
}

test "an edit during the search doesn't get the old plan's hint" {
  tab = strips()
  tab.click("Hint")
  expect coaching(tab) == "The surveyor is pacing it out…"
  tab.click("Split across")
  wait(2s)
  expect tab.count(css(".advised")) == 0 and tab.count(css(".advising")) == 0
}

test "too few plots get advice to split" {
  tab = open_tab("/")
  for step in ["Start afresh", "Split down", "Hint"] { tab.click(step) }
  expect coaching(tab) == "It can’t be done with fewer than nine plots. Add 7 more."
}

test "the surveyor gives up once both nine-plot gardens are in the album" {
  tab = open_tab("/")
  tab.click("Remove")
  for _ in 0..2 {
    ask_for_hint(tab)
    while tab.count(css(".advised")) == 1 { tab.click(css(".advised")) }
  }

  ask_for_hint(tab)
  expect coaching(tab) == "The surveyor can’t find a new garden from here. Add or remove a plot."
}
