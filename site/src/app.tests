import test_tabs { css, open_tab }
import ./rules/album { Classic }

with test_tabs

test "the first visit shows a solved garden, and why it's refused" {
  tab = open_tab("/")
  expect tab.texts(css(".tape text")) == ["101", "94"]
  expect tab.texts(css(".stamp")) == ["Refused"]
  expect tab.texts(css(".objections li")) == ["Dev and Edith both have 15 × 15."]
  expect tab.count(css(".tie")) == 2
}

test "the plots' areas are added up, and come to the garden's" {
  tab = open_tab("/")
  expect tab.texts(css(".term b"))
    == ["52²", "49²", "42²", "30²", "29²", "16²", "15²", "15²", "13²", "3²", "9,494"]
  expect tab.texts(css(".term small"))
    == ["Hugo", "Jun", "Ada", "Cleo", "Bram", "Greta", "Dev", "Edith", "Femi", "Ines", "101 × 94"]
}

test "an unknown address leads back to the garden" {
  tab = open_tab("/compost")
  tab.click("Go back to the garden.")
  expect tab.is_visible("Refused")
}

test "the shed can be repainted" {
  tab = open_tab("/")
  tab.click("Repaint the bicycle shed")
  expect tab.is_visible("The shed is now blue. Bram has resigned in protest.")
}

test "every screen fits a phone" {
  tab = open_tab("/album")
  tab.resize(340, 700)
  for step in ["Sketch from 112 × 112", "Scramble it", "Album"] {
    tab.click(step)
    expect not tab.overflows_horizontally(css("html"))
  }
}

test "clicking at random never breaks the page" {
  set_time_limit(120s)
  tab = open_tab(each("/", "/album", "/pack/{Classic.brooks.code}"))
  tab.set_frame_rate(4)
  tab.run_random_steps(80)
}
