import random
import test_tabs { BrowserTab, css, open_tab }
import ./puzzle_steps { puzzle_address }
import ./steps { album_count, first_cure, flip, garden_size, sides }

with test_tabs

test "the sketch outlasts a reload, as it was after the last undo" {
  tab = open_tab("/")
  for step in [first_cure, "Split down", "Undo"] { tab.click(step) }
  tab.reload()
  expect garden_size(tab) == "65 × 47"
}

test "a reload doesn't swap a tab's sketch for another's" {
  (first, second) = (open_tab("/"), open_tab("/"))
  for _ in 0..8 { first.click("Split down") }
  second.click("Start afresh")
  first.reload()
  expect garden_size(first) == "509 × 334"
}

// Remove is left out, since it may be refused, and then nothing is saved.
const buttons: List<Text> = ["Split down", "Split across", "Undo", "Redo", "Start afresh"]

test "only a tab's own edits change its sketch, and a new tab has the last one that changed" {
  set_time_limit(120s)
  tabs = [open_tab("/"), open_tab("/"), open_tab("/")]
  var sketches = tabs.map(sides), latest = sketches[0], rng = random.new(each(0..3))
  for _ in 0..20 {
    at = rng.below(tabs.size)
    if rng.below(3) == 0 {
      tabs[at].reload()
    } else {
      usable = buttons.filter(button => tabs[at].is_enabled(button))
      tabs[at].click(usable[rng.below(usable.size)])
      latest = sides(tabs[at])
      sketches[at] = latest
    }

    expect tabs.map(sides) == sketches
  }

  expect sides(open_tab("/")) == latest
}

// A browser keeps the page that a tab has left, and Back or Forward wakes that copy. A test's
// browser loads the page again instead, so here each copy is a tab that's given the other's
// session.
fn wake(sleeper: BrowserTab, left: BrowserTab, is_heard: Bool = true) {
  for key in left.stored_keys(:session) {
    sleeper.store(:session, key, left.stored(:session, key))

    // A slot looks again when its page wakes, which no test can cause. It also does so when it
    // hears that its key has changed in local storage.
    if is_heard {
      for value in [some(""), none] { sleeper.store(:local, key, value) }
    }
  }
}

test "Back and Forward show the tab's latest sketch, and a flip goes on from that" {
  (older, newer) = (open_tab("/"), open_tab(puzzle_address()))
  newer.click("Garden")
  for _ in 0..8 { newer.click("Split down") }
  wake(older, newer)
  expect (garden_size(older), older.count(css(".rough"))) == ("509 × 334", 18)
  flip(older, ["left of Ada and Hugo"])
  expect garden_size(older) == "381 × 152"
  wake(newer, older)
  expect garden_size(newer) == "381 × 152" and newer.is_disabled("Undo")
  newer.reload()
  expect garden_size(newer) == "381 × 152"
}

// Every kind of step that changes the sketch. It does nothing where the page doesn't offer it.
fn edit_sketch(tab: BrowserTab, kind: Int) {
  // A reload forgets which plot was chosen.
  tab.click(css(".rough:first-child"))
  match kind {
    0 => if tab.count(css(".post")) > 0 { tab.click(css(".sketch > :has(+ .swing:last-child)")) }
    1 => if tab.is_visible("Redraw") { tab.click("Redraw") }
    2 => tab.click("Start afresh")
    3 => for step in ["Album", "Sketch from 112 × 75"] { tab.click(step) }
    else => tab.press(["d", "a", "r", "ctrl+z", "ctrl+shift+z"][kind - 4])
  }
}

const edit_kinds = 9

fn own_sketch(tab: BrowserTab) -> (Text, Text?) { (sides(tab), tab.stored(:session, "own plan")) }

test "whatever is done after Back or Forward comes to the same as after a reload" {
  set_time_limit(120s)
  (older, newer) = (open_tab("/"), open_tab("/"))

  // The older copy has a Redraw on offer, and steps of its own to undo and redo.
  flip(older, ["left of Ada and Hugo"])
  for step in ["Split down", "Undo"] { older.click(step) }
  wake(newer, older)
  newer.reload()
  for _ in 0..2 { newer.click("Split across") }

  is_heard = each(true, false)
  wake(older, newer, is_heard)
  newer.reload()
  if is_heard { expect own_sketch(older) == own_sketch(newer) }

  // A copy that hasn't heard still shows its old posts, so it isn't asked to flip one.
  kind = each(0..edit_kinds)
  if kind == 0 and not is_heard { return }
  for tab in [older, newer] { edit_sketch(tab, kind) }
  expect own_sketch(older) == own_sketch(newer)
  for key in ["ctrl+z", "ctrl+z", "ctrl+shift+z"] {
    for tab in [older, newer] { tab.press(key) }
    expect own_sketch(older) == own_sketch(newer)
  }
}

test "waking a copy changes neither the album nor the sketch that a new tab starts from" {
  (older, newer, other) = (open_tab("/"), open_tab("/"), open_tab("/"))
  for step in [first_cure, "Album", "Remove 65 × 47"] { newer.click(step) }
  other.click("Start afresh")
  wake(older, newer)
  expect (garden_size(older), album_count(older)) == ("65 × 47", "0")
  expect (garden_size(other), garden_size(open_tab("/"))) == ("1 × 1", "1 × 1")
}

test "a sketch can be edited and undone while nothing can be saved" {
  tab = open_tab("/")
  tab.set_storage_full(true)
  for step in ["Split down", "Split down", "Split down", "Undo"] { tab.click(step) }
  expect tab.count(css(".rough")) == 12
}
