import test_tabs { css, open_tab, role }
import ../steps { flip_count, stamp }

with test_tabs

test "the list has all twelve commissions, each with its picture, wish and par" {
  tab = open_tab("/")
  tab.click("Commissions")
  expect tab.texts(css(".commissions .wish")) == [
    "Any approved plan",
    "Walls of 104 × 105, either way round",
    "Ines has the largest plot",
    "Bram and Cleo share no fence (a corner isn’t one)",
    "Any approved plan",
    "Walls of 127 × 209, either way round",
    "Edith has the largest plot",
    "Bram and Hugo share no fence (a corner isn’t one)",
    "Any approved plan",
    "Walls of 288 × 305, either way round",
    "Dev has the largest plot",
    "Edith and Greta share no fence (a corner isn’t one)",
  ]
  expect tab.texts(css(".par")) == [2, 2, 3, 3, 3, 3, 4, 4, 4, 5, 5, 5].map(par => "Par {par}")
  expect tab.count(css(".portrait")) == 12
  expect tab.is_visible(role(:img, "Squares with sides of 10, 13, 4, 2, 4, 2, 1, 12, 11"))
}

test "each is open from the start, at an address of its own" {
  tab = open_tab("/commissions")
  for number in 1..=12 {
    (wish, par) = (tab.texts(css(".wish"))[number - 1], tab.texts(css(".par"))[number - 1])
    tab.click("Commission {number}")
    expect tab.address() == "/commissions/{number}" and tab.texts(css(".wish, .par")) == [wish, par]
    expect (stamp(tab), flip_count(tab)) == ("Refused", "0 flips")
    tab.click("Commissions")
  }
}

test "an unknown commission says so, and links to the list" {
  tab = open_tab("/commissions/{each("0", "13", "weeds")}")
  expect tab.has_text(css("main"), "There’s no such commission.")
  tab.click("Pick one from the list.")
  expect tab.count(css(".commissions li")) == 12
}
