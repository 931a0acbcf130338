import random
import test_tabs { BrowserTab, css, open_tab }
import ./puzzle { puzzle_address }
import ./steps { garden_size, sides }

with test_tabs

// Remove is left out, since it may be refused, and then nothing is saved.
const buttons: List<Text> = ["Split down", "Split across", "Undo", "Redo", "Start afresh"]

test "only a tab's own edits change its sketch, and a new tab has the last one that changed" {
  set_time_limit(120s)
  tabs = [open_tab("/"), open_tab("/"), open_tab("/")]
  var sketches = tabs.map(sides), latest = sketches[0], rng = random.new(each(0..3))
  for _ in 0..20 {
    at = rng.below(tabs.size)
    if rng.below(3) == 0 {
      tabs[at].reload()
    } else {
      usable = buttons.filter(button => tabs[at].is_enabled(button))
      tabs[at].click(usable[rng.below(usable.size)])
      latest = sides(tabs[at])
      sketches[at] = latest
    }

    expect tabs.map(sides) == sketches
  }

  expect sides(open_tab("/")) == latest
}

// A browser keeps the page that a tab has left, and Back or Forward wakes that copy. A test's
// browser loads the page again instead, so here each copy is a tab that's given the other's
// session.
fn wake(sleeper: BrowserTab, left: BrowserTab, is_heard: Bool = true) {
  for key in left.stored_keys(:session) {
    sleeper.store(:session, key, left.stored(:session, key), is_heard)
  }
}

test "Back and Forward show the tab's latest sketch, and a flip goes on from that" {
  (older, newer) = (open_tab("/"), open_tab(puzzle_address()))
  newer.click("Garden")
  for _ in 0..8 { newer.click("Split down") }
  wake(older, newer)
  expect (garden_size(older), older.count(css(".rough"))) == ("509 × 334", 18)
  steps.flip(older, ["left of Ada and Hugo"])
  expect garden_size(older) == "381 × 152"
  wake(newer, older)
  expect garden_size(newer) == "381 × 152" and newer.is_disabled("Undo")
  newer.reload()
  expect garden_size(newer) == "381 × 152"
}
