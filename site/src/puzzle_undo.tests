import test_tabs { BrowserTab, css, open_tab }
import ./puzzle { bare_ground, open_puzzle, place_by_keys, placed_pieces, progress }

with test_tabs

fn help(tab: BrowserTab, times: Int) {
  for _ in 0..times { tab.click("Place one") }
}

test "a Scramble can be undone, and a new step leaves nothing to redo" {
  tab = open_puzzle()
  expect tab.is_disabled("Undo") and tab.is_disabled("Redo")
  help(tab, 3)
  expect bare_ground(tab) == "311"
  before = placed_pieces(tab)
  tab.click("Scramble")
  expect bare_ground(tab) == "1,056"
  tab.click("Undo")
  expect bare_ground(tab) == "311" and placed_pieces(tab) == before
  tab.press("ctrl+z")
  expect bare_ground(tab) == "507"
  tab.click("Redo")
  expect bare_ground(tab) == "311"
  tab.press_in("Take back the 15", "enter")
  expect bare_ground(tab) == "536" and tab.is_disabled("Redo")
}

test "Place one is one step with all that it took back, and letting go is none" {
  tab = open_puzzle()
  place_by_keys(tab, 4)
  expect bare_ground(tab) == "1,040"
  tab.click("Place one")
  expect bare_ground(tab) == "732"
  tab.click("Undo")
  expect bare_ground(tab) == "1,040" and tab.is_visible("Pick up the 18")
  expect tab.attribute(css(".placed"), "transform") == "translate(0.00 0.00)"
  tab.press_in("Pick up the 9", "enter")
  tab.press("escape")
  tab.click("Redo")
  expect bare_ground(tab) == "732"
}

test "undoing the last piece reopens a puzzle, which stays packed in the album" {
  tab = open_tab("/album")
  tab.click("Scramble 112 × 75")
  help(tab, 13)
  expect tab.is_visible("Packed")
  tab.click("Undo")
  expect progress(tab).starts_with("1 plot to go.") and bare_ground(tab) == "9"
  tab.reload()
  expect bare_ground(tab) == "9" and tab.is_disabled("Undo")
  tab.click("Album")
  expect tab.texts(css(".classics li:first-child .badge")) == ["Packed"]
}

test "a move in another tab makes a tab forget its steps, and an Undo is shared" {
  (first, second) = (open_puzzle(), open_puzzle())
  help(first, 2)
  expect bare_ground(first) == "507"
  help(second, 1)
  expect (bare_ground(first), bare_ground(second)) == ("311", "311") and first.is_disabled("Undo")
  second.click("Undo")
  expect (bare_ground(first), bare_ground(second)) == ("507", "507")
}
