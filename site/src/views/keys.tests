import test_tabs { BrowserTab, css, open_tab, role, wait }
import ../puzzle_steps { bare_ground, open_puzzle, place_by_keys, puzzle_address }
import ../rules/classic { Classic }
import ../steps { sides }

with test_tabs

fn plots(tab: BrowserTab) -> Int { tab.count(css(".rough")) }

test "the sketch's keys work after a click in the header, and not in the album" {
  tab = open_tab("/")
  tab.click("Garden")
  tab.press("d")
  expect plots(tab) == 11
  tab.click("Repaint the bicycle shed")
  tab.press("ctrl+z")
  expect plots(tab) == 10
  tab.click("Album")
  tab.press("d")
  tab.click("Garden")
  expect plots(tab) == 10
}

const shed = css(".shed")

// Runs `check` with the focus where it is, and then at each place that Tab reaches. The first is
// the shed, and the last is its notice's button, which is outside both the header and the screen.
fn at_every_stop(tab: BrowserTab, check: fn()) {
  check()
  tab.click(shed)
  for _ in 0..100 {
    check()
    if tab.is_focused("Dismiss") { break }
    tab.press("tab")
  }

  expect tab.is_focused("Dismiss")
}

test "the sketch's keys are heard once, wherever the focus is" {
  tab = open_tab("/")
  at_every_stop(tab, () => {
    // The other keys would move the posts, and so the places that Tab reaches.
    for is_on in ["true", "false"] {
      tab.press("h")
      expect tab.attribute("Hint", "aria-pressed") == is_on
    }
  })
}

test "a puzzle's keys are heard once, wherever the focus is" {
  tab = open_tab("/pack/{Classic.brooks.code}")
  tab.press_in("Pick up the 42", "enter")
  tab.press("right")
  at_every_stop(tab, () => {
    tab.press("right")
    expect tab.texts(css(".progress")) == ["The 42 would go 70 across and 0 down."]
    tab.press("left")
    expect tab.texts(css(".progress")) == ["The 42 would go 0 across and 0 down."]
  })
}

test "a key is heard once after the control that had the focus is disabled or removed" {
  tab = open_tab("/")
  for step in each<List<Text>>(
    ["Split down", "Undo"],
    [shed, "Dismiss"],
    ["Album", "Flip some junctions"],
  ) {
    tab.click(step)
  }

  tab.press("d")
  expect plots(tab) == 11
}

test "Escape lets go of a piece even while a tooltip shows" {
  tab = open_tab("/pack/{Classic.brooks.code}")
  tab.press_in("Pick up the 42", "enter")
  tab.hover(shed)
  wait(1s)
  expect tab.is_visible(role(:tooltip)) and tab.count(css(".nook")) == 4
  tab.press("escape")
  expect not tab.is_visible(role(:tooltip)) and tab.count(css(".nook")) == 0
}

test "the sketch's keys are heard on no other screen" {
  tab = open_tab(
    each(
      "/album",
      "/commissions",
      "/commissions/1",
      "/pack/{Classic.brooks.code}",
      "/pack/weeds",
      "/compost",
    )
  )
  for step in ["Garden", "Split down", "Split down", "Undo"] { tab.click(step) }
  before = sides(tab)
  for key in ["d", "a", "r", "h", "ctrl+z", "ctrl+shift+z"] {
    tab.back()
    tab.press(key)
    tab.press_in(shed, key)
    tab.forward()
    expect sides(tab) == before and tab.attribute("Hint", "aria-pressed") == "false"
  }
}

test "Enter presses the button that has the focus, unless that's the aimed piece's" {
  (focus, bare) = each(("Place one", "732"), ("Pick up the 9", "1,056"), ("Pick up the 1", "1,055"))
  tab = open_puzzle()
  tab.press_in("Pick up the 1", "enter")
  tab.press("right")
  tab.press_in(focus, "enter")
  expect bare_ground(tab) == bare
  expect (tab.attribute("Pick up the 9", "aria-pressed") == "true") == (focus == "Pick up the 9")
}

// Every button and link but the held piece's own, as they are in `holding_the_one`.
fn other_controls() -> List<Text> {
  [shed, "Garden", "Commissions", "Album", "Place one", "Scramble", "Copy a link to this puzzle"]
    + ["Undo", "Redo", "Take back the 18"]
    + [15, 14, 10, 9, 8, 7, 4].map(side => "Pick up the {side}")
}

fn holding_the_one(browser: Str) -> BrowserTab {
  tab = open_tab(puzzle_address(), browser)
  for side in [18, 15] { place_by_keys(tab, side) }
  tab.click("Undo")
  tab.press_in("Pick up the 1", "enter")
  tab
}

// The address, the ground, the notices and the held piece.
fn outcome(tab: BrowserTab) -> (Text, Text, List<Text>, List<Text>) {
  held = tab.texts(css(`.piece[aria-pressed="true"]`))
  (tab.address(), bare_ground(tab), tab.texts(css(".toast")), held)
}

test "aiming a piece doesn't change what Enter does on any other button or link" {
  set_time_limit(120s)
  control = other_controls()[each(0..other_controls().size)]
  (aimed, unaimed) = (holding_the_one("aimed"), holding_the_one("unaimed"))
  expect aimed.count(css("button, a")) == other_controls().size + 1
  before = outcome(unaimed)
  aimed.press("right")
  for tab in [aimed, unaimed] { tab.press_in(control, "enter") }
  expect outcome(aimed) == outcome(unaimed) and outcome(aimed) != before
}

test "Enter places the aimed piece when the focus is on no button or link" {
  tab = holding_the_one("tab")
  tab.click(css("{each("h1", ".lede")}"))
  for key in ["right", "enter"] { tab.press(key) }
  expect bare_ground(tab) == "731"
}
