// Puts pieces down where their gold dots are too close together to point at.
import json
import test_tabs { BrowserTab, css, open_blank_tab, open_tab, role, wait }
import ./puzzle_steps { bare_ground, placed_pieces, progress }
import ./rules/nooks
import ./rules/packing { Packing }
import ./rules/perfect { Perfect }
import ./rules/place_one { place_one }
import ./rules/plan_code
import ./rules/samples { approved, largest, nine_garden }
import ./rules/square { Square }

with test_tabs

const twelve_plots = "A1051B5073C1125D0015E6376F2152G3253H3344I2445J4365K0566L2234"
const twenty_plots = "A1245B0021C2092D4374E5476F4458G66a7H5669I6789J7396K011bL4293M87aaN1122O398aP153bQ3548R3aabS3859T90a6"

type Pointer = finger | mouse

// Someone who has only a phone's touch screen, or only a mouse.
data Player { tab: BrowserTab, pointer: Pointer, garden: Perfect }

// Opens the puzzle, with that many pieces placed by Place one.
fn start(code: Str, pointer: Pointer, placed: Int) -> Player {
  tab = open_blank_tab()
  if pointer == :finger {
    tab.add_touch_screen()
    tab.resize(390, 800)
  } else {
    tab.resize(1280, 900)
  }

  tab.set_frame_rate(4)
  tab.visit("/pack/{code}")
  player = Player { tab, pointer, garden: Perfect.read(code) else panic("it isn't a puzzle") }
  for _ in 0..placed { player.press("Place one") }
  player
}

fn Player.press(self, target: Str) {
  if @pointer == :finger { @tab.tap(target) } else { @tab.click(target) }
}

// The picture's units to one of the garden's.
fn Player.scale(self) -> F64 {
  500.0 / F64(max(@garden.solved.width, @garden.solved.height))
}

// Presses the middle of a dot, given by where its piece would have its top left corner.
fn Player.press_dot(self, side: Int, x: Int, y: Int) {
  half = F64(side) / 2.0
  (across, down) = ((F64(x) + half) * @scale(), (F64(y) + half) * @scale())
  if @pointer == :finger {
    @tab.finger_down(css("#ground"), across, down)
    @tab.finger_up()
  } else {
    @tab.point_at(css("#ground"), across, down)
    @tab.pointer_down()
    @tab.pointer_up()
  }
}

fn choice(x: Int, y: Int) -> Text { "Put it {x.with_commas()} across and {y.with_commas()} down" }

// Presses the dot, and then names it if the page asks which was meant.
fn Player.put(self, side: Int, x: Int, y: Int) {
  @press("Pick up the {side.with_commas()}")
  @press_dot(side, x, y)
  if @tab.is_visible(role(:menu)) { @press(choice(x, y)) }
}

// The picture is too coarse to tell close places apart, so this reads what's saved.
fn Player.place_of(self, side: Int) -> (Int, Int)? {
  key = try @tab.stored_keys(:local).first_where(key => key.starts_with("pieces "))
  saved = try json.try_decode<List<Square>>(try @tab.stored(:local, key))
  saved.first_where(square => square.side == side).map(square => (square.x, square.y))
}

test "a finger can put the 8 at either of two close dots, and finish from the second" {
  player = start(twelve_plots, :finger, 9)
  player.put(8, 162, 115)
  expect player.place_of(8) == (162, 115)
  player.press("Undo")
  player.put(8, 165, 115)
  expect player.place_of(8) == (165, 115)
  player.put(5, 160, 118)
  player.put(3, 162, 115)
  expect player.tab.is_visible("Packed")
}

test "a finger or a mouse can choose between dots a tenth of a pixel apart, in one step" {
  set_time_limit(120s)
  player = start(twenty_plots, each(Pointer.finger, Pointer.mouse), 9)
  before = bare_ground(player.tab)
  for x in [5_557, 5_558] {
    player.put(810, x, 2_818)
    expect player.place_of(810) == (x, 2_818)
    player.press("Undo")
    expect player.place_of(810) is none and bare_ground(player.tab) == before
  }
}

// Its dots for (24, 15) and (25, 15) are about 16 pixels apart.
fn pressed_the_dot_for_the_8(pointer: Pointer) -> BrowserTab {
  player = start(nine_garden().code(), pointer, 4)
  player.tab.resize(1280, 900)
  player.press("Pick up the 8")
  player.press_dot(8, 25, 15)
  player.tab
}

test "a mouse can tell apart dots that are 16 pixels from each other" {
  tab = pressed_the_dot_for_the_8(:mouse)
  expect not tab.is_visible(role(:menu)) and bare_ground(tab) == "147"
  expect placed_pieces(tab).any(piece => piece.place == "translate(378.79 227.27)")
}

test "a finger is asked about them, and a tap elsewhere leaves the piece in the hand" {
  tab = pressed_the_dot_for_the_8(:finger)
  expect tab.texts(role(:menuitem)) == [choice(24, 15), choice(25, 15)]

  // An open menu lays a clear backdrop over the whole window.
  title = tab.bounding_box(css("h1"))
  tab.finger_down(css(".floating-backdrop"), title.x + 10.0, title.y + 10.0)
  tab.finger_up()
  expect not tab.is_visible(role(:menu)) and bare_ground(tab) == "211"
  expect tab.attribute("Pick up the 8", "aria-pressed") == "true"
}

const crowded = "A0419B0154C0081D5267E7389F2546G4557H1638I3647J3778K6283L1426M1879N2455O5182P6377"

test "every dot takes the piece that's meant for it, and one that's well apart in one press" {
  set_time_limit(300s)
  (code, placed) = each((crowded, 13), (plan_code.write(largest()), 21), (approved(3).code(), 8))
  player = start(code, each(Pointer.finger, Pointer.mouse), placed)
  var packing = Packing(player.garden)
  for _ in 0..placed { place_one(edit packing, player.garden.solved) }

  // The smallest piece is always loose, and has the most dots.
  piece = packing.pieces.min_by(it => it.square.side) else panic("there are pieces")
  dots = nooks.nooks(packing, packing.pieces.find(piece) else panic("it's one of them"))
  pixels = player.tab.bounding_box(css("#ground")).width / F64(packing.width)
  (side, before) = (piece.square.side, bare_ground(player.tab))
  expect dots.size >= 4
  for dot in dots {
    player.press("Pick up the {side.with_commas()}")
    player.press_dot(side, dot.x, dot.y)
    is_apart =
      dots.all(it => it == dot or F64(it.x - dot.x).hypot(F64(it.y - dot.y)) * pixels > 25.0)
    if not is_apart and player.tab.is_visible(role(:menu)) { player.press(choice(dot.x, dot.y)) }
    expect player.place_of(side) == (dot.x, dot.y)
    player.press("Undo")
    expect bare_ground(player.tab) == before
  }
}

fn asked_about_the_810() -> Player {
  player = start(twenty_plots, :mouse, 9)
  player.tab.reload()
  player.press("Pick up the 810")
  player.press_dot(810, 5_557, 2_818)
  player
}

test "the menu lists the close dots, and shows the piece at the one that's pointed at" {
  tab = asked_about_the_810().tab
  expect tab.texts(role(:menuitem)) == [choice(5_557, 2_818), choice(5_558, 2_818)]
  for x in [5_558, 5_557] {
    tab.hover(choice(x, 2_818))
    expect progress(tab) == "The 810 would go {x.with_commas()} across and 2,818 down."
    expect tab.count(css(".aimed")) == 1
  }
}

test "closing it is no step, and leaves the piece in the hand for the keys" {
  player = asked_about_the_810()
  player.tab.press("escape")
  expect not player.tab.is_visible(role(:menu)) and player.tab.is_disabled("Undo")
  for key in ["right", "right", "enter"] { player.tab.press(key) }
  expect player.place_of(810) == (5_558, 2_818)
}

test "the keys choose in the menu too" {
  player = asked_about_the_810()
  for key in ["down", "down", "enter"] { player.tab.press(key) }
  expect player.place_of(810) == (5_558, 2_818)
}

test "it closes when another tab makes a move" {
  player = asked_about_the_810()
  open_tab("/pack/{twenty_plots}").click("Place one")
  expect not player.tab.is_visible(role(:menu))
}

test "a piece that's dragged to close dots goes down without a question" {
  player = start(twelve_plots, :mouse, 9)
  player.tab.point_at("Pick up the 8", 12.0, 12.0)
  player.tab.pointer_down()
  for x in [150.0, 170.0] {
    player.tab.point_at(css("#ground"), x * player.scale(), 119.0 * player.scale())
  }

  player.tab.pointer_up()
  expect player.place_of(8) == (165, 115) and not player.tab.is_visible(role(:menu))
}

test "a menu that's too long for a small window stays inside it, and can be scrolled" {
  player = start(crowded, :finger, 13)
  player.tab.resize(320, 300)
  player.press("Pick up the 20")
  player.press_dot(20, 892, 2_661)
  wait(1s)
  menu = player.tab.bounding_box(css(".floating-panel"))
  expect menu.x >= 0.0 and menu.x + menu.width <= 320.0
  expect menu.y >= 0.0 and menu.y + menu.height <= 300.0
  player.press(choice(892, 2_661))
  expect player.place_of(20) == (892, 2_661)
}
