// What the page tests share for playing a puzzle.
import random
import test_tabs { BrowserTab, css, open_tab }
import ./rules/plan { Plan }
import ./rules/plan_code
import ./rules/samples { nine_squares }

pub fn address_of(plan: Plan) -> Text { "/pack/{plan_code.write(plan)}" }

pub const nine_sides = [18, 15, 14, 10, 9, 8, 7, 4, 1]

// Its pieces have those sides, in a garden of 33 by 32.
pub fn puzzle_address() -> Text { address_of(nine_squares()) }

pub fn open_puzzle() -> BrowserTab { open_tab(puzzle_address()) }

pub fn progress(tab: BrowserTab) -> Text { tab.texts(css(".progress")).join("") }

pub fn bare_ground(tab: BrowserTab) -> Text {
  tab.texts(css(".bare")).join("").replace("Bare ground: ", "")
}

// A piece as it's drawn in the garden.
pub data Drawn { owner: Text, width: Text, place: Text }

pub fn placed_pieces(tab: BrowserTab) -> List<Drawn> {
  List.filled_by(tab.count(css(".placed")), i => {
    // The walls are the picture's first child.
    piece = ".placed:nth-child({i + 2})"
    Drawn {
      owner: tab.attribute(css(piece), "data-owner") else panic("it has no owner"),
      width: tab.attribute(css("{piece} .crop"), "width") else panic("it has no width"),
      place: tab.attribute(css(piece), "transform") else panic("it has no place"),
    }
  })
}

pub fn press_place_one(tab: BrowserTab, times: Int) {
  for _ in 0..times { tab.click("Place one") }
}

pub fn place_by_keys(tab: BrowserTab, side: Int) {
  tab.press_in("Pick up the {side.with_commas()}", "enter")
  tab.press("right")
  tab.press("enter")
}

// The point is in the units of the 33 × 32.
fn point_at(tab: BrowserTab, x: F64, y: F64) {
  unit = tab.bounding_box(css("#ground")).width / 33.0
  tab.point_at(css("#ground"), x * unit, y * unit)
}

pub fn click_at(tab: BrowserTab, x: F64, y: F64) {
  point_at(tab, x, y)
  tab.pointer_down()
  tab.pointer_up()
}

// Presses on the target, and carries it to a point in the garden without letting go.
pub fn carry(tab: BrowserTab, target: Str, x: F64, y: F64) {
  tab.point_at(target, 12.0, 12.0)
  tab.pointer_down()
  point_at(tab, x + 1.0, y + 1.0)
  point_at(tab, x, y)
}

// A piece that's toggled is taken back if it's placed, and placed if it isn't and there's room.
pub type Move = toggle | place_one | scramble | undo | redo | reload | leave

// Each move comes up in proportion to the number beside it.
pub fn any_move(edit rng: random.Rng, odds: [(Move, Int)]) -> Move {
  moves = odds.flat_map(((move, share)) => List.filled(share, move))
  moves[rng.below(moves.size)]
}

// Only a toggle uses the side. It's done by the keys, which the simulated browser can follow.
pub fn make_move(tab: BrowserTab, move: Move, side: Int) {
  match move {
    :toggle if tab.is_visible("Take back the {side}") =>
      tab.press_in("Take back the {side}", "enter")
    :toggle => {
      place_by_keys(tab, side)
      tab.press("escape")
    }
    :place_one => if not tab.is_visible("Packed") { tab.click("Place one") }
    :scramble => tab.click("Scramble")
    :undo => tab.press("ctrl+z")
    :redo => tab.press("ctrl+shift+z")
    :reload => tab.reload()
    :leave => {
      tab.click("Album")
      tab.back()
    }
  }
}
