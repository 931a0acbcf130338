import test_tabs { css, open_tab }

with test_tabs

test "the first visit shows a solved garden, and why it's refused" {
  tab = open_tab("/")
  expect tab.texts(css(".tape text")) == ["101", "94"]
  expect tab.texts(css(".stamp")) == ["Refused"]
  expect tab.texts(css(".objections li")) == ["Dev and Edith both have 15 × 15."]
  expect tab.count(css(".tie")) == 2
}

test "the plots' areas are added up, and come to the garden's" {
  tab = open_tab("/")
  expect tab.texts(css(".term b"))
    == ["52²", "49²", "42²", "30²", "29²", "16²", "15²", "15²", "13²", "3²", "9,494"]
  expect tab.texts(css(".term small"))
    == ["Hugo", "Jun", "Ada", "Cleo", "Bram", "Greta", "Dev", "Edith", "Femi", "Ines", "101 × 94"]
}

test "an unknown address leads back to the garden" {
  tab = open_tab("/compost")
  tab.click("Go back to the garden.")
  expect tab.is_visible("Refused")
}
