// What the page tests share for playing a puzzle.
import test_tabs { BrowserTab, css, open_tab }
import ./rules/gardeners
import ./rules/plan { Owner, Plan }
import ./rules/plan_code
import ./rules/samples { nine_squares }

pub fn address_of(plan: Plan) -> Text { "/pack/{plan_code.write(plan)}" }

pub const nine_sides = [18, 15, 14, 10, 9, 8, 7, 4, 1]

// Its pieces have those sides, in a garden of 33 by 32.
pub fn puzzle_address() -> Text { address_of(nine_squares()) }

pub fn open_puzzle() -> BrowserTab { open_tab(puzzle_address()) }

pub fn progress(tab: BrowserTab) -> Text { tab.texts(css(".progress")).join("") }

pub fn bare_ground(tab: BrowserTab) -> Text {
  tab.texts(css(".bare")).join("").replace("Bare ground: ", "")
}

pub fn bed_of(owner: Owner) -> Text { css(`.placed[data-owner="` + gardeners.name(owner) + `"]`) }

// Where each gardener's piece is drawn, if it's placed.
pub fn placed_pieces(tab: BrowserTab) -> List<Text?> {
  nine_squares().plots.map(plot => {
    piece = bed_of(plot.owner)
    if tab.count(piece) > 0 { tab.attribute(piece, "transform") } else { none }
  })
}

pub fn press_place_one(tab: BrowserTab, times: Int) {
  for _ in 0..times { tab.click("Place one") }
}

pub fn place_by_keys(tab: BrowserTab, side: Int) {
  tab.press_in("Pick up the {side.with_commas()}", "enter")
  tab.press("right")
  tab.press("enter")
}

// The point is in the units of the 33 × 32.
fn point_at(tab: BrowserTab, x: F64, y: F64) {
  unit = tab.bounding_box(css("#ground")).width / 33.0
  tab.point_at(css("#ground"), x * unit, y * unit)
}

pub fn click_at(tab: BrowserTab, x: F64, y: F64) {
  point_at(tab, x, y)
  tab.pointer_down()
  tab.pointer_up()
}

// Presses on the target, and carries it to a point in the garden without letting go.
pub fn carry(tab: BrowserTab, target: Str, x: F64, y: F64) {
  tab.point_at(target, 12.0, 12.0)
  tab.pointer_down()
  point_at(tab, x + 1.0, y + 1.0)
  point_at(tab, x, y)
}
