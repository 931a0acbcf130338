import test_tabs { css, open_tab }
import ./rules/commission { Commission }
import ./steps {
  album_count, choose, flip, flip_count, garden_size, outcome, results, stamp, two_flips,
}

with test_tabs

const out_of_reach = "Par is out of reach from here. Undo or Restart."
const gold_post = css(".advised")

test "a hint marks the way to par or says that there's none, and costs the gold until Restart" {
  tab = open_tab("/commissions/2")
  flip(tab, ["below Jun and Femi"])
  expect (stamp(tab), garden_size(tab), album_count(tab)) == ("Approved", "47 × 65", "1")
  expect results(tab).is_empty()
  tab.back()
  tab.click("Hint")
  expect tab.is_visible(out_of_reach) and tab.count(gold_post) == 0
  tab.click("Undo")
  expect not tab.is_visible(out_of_reach)
  tab.click("Hint")
  expect tab.name_of(gold_post) == "Flip the junction left of Dev and Edith"
  tab.click(gold_post)
  expect tab.count(gold_post) == 0
  tab.reload()
  expect flip_count(tab) == "1 flip" and tab.is_enabled("Undo")
  flip(tab, ["right of Edith and Hugo"])
  expect (garden_size(tab), outcome(tab)) == ("105 × 104", "Met in 2 flips.")
  expect results(tab) == ["Silver in 2 flips"]
  tab.back()
  tab.click("Restart")
  flip(tab, ["left of Dev and Edith", "right of Edith and Hugo"])
  expect results(tab) == ["Gold in 2 flips"]
}

test "either answer is help, which neither Undo nor a reload takes away" {
  tab = open_tab("/commissions/1")
  flip(tab, ["above Ada and Bram"][..each(0, 1)])
  tab.press("h")
  expect tab.is_visible(out_of_reach) == (flip_count(tab) == "1 flip")
  if each(false, true) { tab.reload() }
  tab.press("ctrl+z")
  flip(tab, two_flips)
  expect results(tab) == ["Silver in 2 flips"]
}

test "picking a plot leaves the hint, and a reload forgets both but not the help" {
  (tab, chosen) = (open_tab("/commissions/1"), css(`.rough[aria-pressed="true"] span`))
  tab.click("Hint")
  choose(tab, "Edith")
  expect tab.texts(chosen) == ["Edith"] and tab.count(gold_post) == 1
  expect flip_count(tab) == "0 flips"
  tab.reload()
  expect tab.count(chosen) == 0 and tab.count(gold_post) == 0
  expect tab.is_visible("This attempt has had help. Restart to try for gold.")
  tab.click("Restart")
  expect tab.is_visible("Click a round post to flip its junction. A hint rules out gold.")
}

test "while the wish is met, Hint is disabled and its key is no help" {
  tab = open_tab("/commissions/1")
  flip(tab, two_flips)
  expect tab.is_disabled("Hint")
  tab.press("h")
  expect tab.texts(css(".medal")) == ["Gold"] and not tab.is_visible(out_of_reach)
  tab.click("Undo")
  expect tab.is_enabled("Hint")
}

test "hints lead to par in every commission, with no wait, and the last has no next" {
  set_time_limit(120s)
  tab = open_tab("/commissions/1")
  for commission in Commission.all {
    for _ in 0..commission.par {
      for step in ["Hint", gold_post] { tab.click(step) }
    }

    expect outcome(tab) == "Met in {commission.par} flips."
    expect tab.is_visible("Next commission") == (commission != :twelfth)
    if commission != :twelfth { tab.click("Next commission") }
  }

  expect results(tab) == Commission.all.map(commission => "Silver in {commission.par} flips")
}
