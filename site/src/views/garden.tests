import test_tabs { BrowserTab, css, open_blank_tab, open_tab, wait }
import ../steps { bed, first_cure, number }

with test_tabs

// Reads a bed back from the picture as (x, y, width, height), in a garden that's this wide.
fn measure(tab: BrowserTab, name: Str, garden_width: F64) -> (Int, Int, Int, Int) {
  (box, unit) = (bed(tab, name), number(tab, ".walls", "width") / garden_width)
  (whole(box.x / unit), whole(box.y / unit), whole(box.width / unit), whole(box.height / unit))
}

fn whole(length: F64) -> Int { length.round().to_int() else panic("not a length") }

test "the fences slide from the rough sketch to true squares" {
  tab = open_tab("/")
  (_, _, width, height) = measure(tab, "Ada", 101.0)
  expect height > 2 * width
  wait(1s)
  expect measure(tab, "Ada", 101.0) == (0, 0, 42, 42)
  expect measure(tab, "Edith", 101.0) == (86, 30, 15, 15)
  expect measure(tab, "Jun", 101.0) == (52, 45, 49, 49)
  expect tab.texts(css(`.bed[data-owner="Jun"] text`)) == ["49", "Jun"]
}

test "a slide that's interrupted ends at the newest plan" {
  tab = open_tab("/")
  tab.click("Split down")
  wait(200ms)
  tab.click("Undo")
  wait(200ms)
  tab.click(first_cure)
  wait(1s)
  expect tab.count(css(".bed")) == 10
  expect measure(tab, "Edith", 65.0) == (43, 25, 22, 22)
}

test "nothing slides for someone who has asked for less motion" {
  tab = open_blank_tab()
  tab.set_reduced_motion(true)
  tab.visit("/")
  wait(50ms)
  expect measure(tab, "Ada", 101.0) == (0, 0, 42, 42)
}

fn transforms(tab: BrowserTab, selectors: [Str]) -> List<Text?> {
  selectors.map(selector => tab.attribute(css(selector), "transform"))
}

test "the red tape goes round the plots that tie" {
  tab = open_tab("/")
  wait(1s)
  expect transforms(tab, [".tie:has(+ .tie)", ".tie + .tie"])
    == transforms(tab, [`.bed[data-owner="Dev"]`, `.bed[data-owner="Edith"]`])
}

test "a vanished plot is marked at the point where it closed up" {
  tab = open_tab("/")
  tab.click("Flip the junction above Hugo and Ines")
  wait(1s)
  expect measure(tab, "Femi", 10.0) == (3, 3, 0, 0)
  expect transforms(tab, [".vanished"]) == transforms(tab, [`.bed[data-owner="Femi"]`])
}
