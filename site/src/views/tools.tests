import test_tabs { css, open_tab }
import ../steps { choose, garden_size, sides, stamp }

with test_tabs

test "a garden is split up from a single plot" {
  tab = open_tab("/")
  tab.click("Start afresh")
  expect (stamp(tab), garden_size(tab)) == ("Pending", "1 × 1")
  tab.click("Split down")
  expect (stamp(tab), garden_size(tab)) == ("Refused", "2 × 1")
  choose(tab, "Bram")
  tab.click("Split across")
  expect (garden_size(tab), sides(tab)) == ("3 × 2", "2 1 1")
  expect tab.texts(css(".objections li")) == ["Bram and Cleo both have 1 × 1."]
}

test "starting afresh can be undone, even after two presses" {
  tab = open_tab("/")
  tab.double_click("Start afresh")
  tab.click("Undo")
  expect garden_size(tab) == "101 × 94"
}

test "a plot that's picked in the garden can be removed, and then another is chosen" {
  tab = open_tab("/")
  tab.click(css(`.bed[data-owner="Edith"]`))
  expect tab.texts(css(".whose")) == ["Edith’s plot"]
  tab.click("Remove")
  expect tab.texts(css(".rough span")).join(" ") == "Ada Bram Cleo Dev Femi Greta Hugo Ines Jun"
  expect tab.texts(css(".whose")) == ["Ada’s plot"]
}

test "a plot that can't be removed stays, and the page says why" {
  tab = open_tab("/")
  choose(tab, "Ines")
  tab.click("Remove")
  expect tab.is_visible("Ines’s plot is hemmed in. Flip one of its corners first.")
  expect tab.is_disabled("Undo")
  tab.click("Start afresh")
  tab.click("Remove")
  expect tab.is_visible("The last plot has to stay.")
}

test "splitting stops when the gardeners run out" {
  tab = open_tab("/")
  for _ in 0..17 { tab.click("Split down") }
  expect tab.count(css(".rough")) == 26
  expect tab.is_visible("All 26 gardeners have a plot already.")
}

test "the keys do what the buttons do" {
  tab = open_tab("/")
  tab.click("Start afresh")
  for key in ["d", "a"] { tab.press(key) }
  expect sides(tab) == "1 2 1"
  tab.press("r")
  expect sides(tab) == "1 1"
  tab.press("ctrl+z")
  expect sides(tab) == "1 2 1"
  tab.press("ctrl+shift+z")
  expect sides(tab) == "1 1"
}

test "a split keeps the choice where it is, even if it brings a removed gardener back" {
  tab = open_tab("/")
  for step in ["Remove", "Split down"] { tab.click(step) }
  expect tab.texts(css(".whose")) == ["Bram’s plot"]
}
