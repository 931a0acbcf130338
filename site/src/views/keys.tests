import test_tabs { BrowserTab, css, open_tab }

with test_tabs

fn plots(tab: BrowserTab) -> Int { tab.count(css(".rough")) }

test "the sketch's keys work after a click in the header, and not in the album" {
  tab = open_tab("/")
  tab.click("Garden")
  tab.press("d")
  expect plots(tab) == 11
  tab.click("Repaint the bicycle shed")
  tab.press("ctrl+z")
  expect plots(tab) == 10
  tab.click("Album")
  tab.press("d")
  tab.click("Garden")
  expect plots(tab) == 10
}
