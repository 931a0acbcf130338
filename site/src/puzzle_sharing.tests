// Gardens with the same walls and squares share one half-done puzzle.
import random
import test_tabs { BrowserTab, css, open_blank_tab, open_tab }
import ./puzzle_steps {
  address_of, any_move, bare_ground, make_move, open_puzzle, place_by_keys, placed_pieces,
  press_place_one, puzzle_address,
}
import ./rules/classic { Classic }
import ./rules/plan { Plan }
import ./rules/samples { nine_garden, nine_squares, turned, two_ways }
import ./rules/survey { survey }
import ./steps { first_cure, second_cure, won_rosettes }

with test_tabs

const mirror = "/pack/A3052B0031C1133D0114E4255F3243G2345H1324I0425"
const on_its_side = "/pack/A0022B0215C1234D1445E2051F2132G3153H3344I4355"

// Each placed piece's width and place, whoever's it is.
fn unowned_pieces(tab: BrowserTab) -> List<(Text, Text)> {
  placed_pieces(tab).map(piece => (piece.width, piece.place)).sorted()
}

test "a half-done puzzle is the same from the verdict, from the album and after Redraw" {
  tab = open_tab("/")
  for step in [first_cure, second_cure, "Scramble it"] { tab.click(step) }
  press_place_one(tab, 4)
  expect [25, 24, 23, 22].all(side => tab.is_visible("Take back the {side}"))
  pieces = unowned_pieces(tab)
  var addresses = Set.of([tab.address()])
  ways: List<List<Text>> = [["Album", "Scramble 65 × 47"], ["Garden", "Redraw", "Scramble it"]]
  for way in ways {
    for step in way { tab.click(step) }
    addresses.add(tab.address())
    expect bare_ground(tab) == "841" and unowned_pieces(tab) == pieces
    tab.reload()
    expect bare_ground(tab) == "841" and unowned_pieces(tab) == pieces
  }

  expect addresses.size == 3
}

test "a garden's mirror has the same puzzle, and the garden on its side has another" {
  tab = open_puzzle()
  place_by_keys(tab, 18)
  tab.visit(mirror)
  expect bare_ground(tab) == "732" and tab.is_visible("Take back the 18")
  expect tab.attribute(css(".placed"), "transform") == "translate(0.00 0.00)"
  tab.visit(on_its_side)
  expect bare_ground(tab) == "1,056" and unowned_pieces(tab).is_empty()
}

fn walls_of(plan: Plan) -> (Int, Int) { (survey(plan).width, survey(plan).height) }

test "a puzzle opens as it was left, in any arrangement with the same walls and any gardeners" {
  set_time_limit(120s)

  // The second garden is square, so it has the same walls on its side.
  plans = [two_ways(nine_squares()), [Classic.duijvestijn.garden().solved.plan]][each(0, 1)]
  ways = plans.flat_map(plan => [plan] + List.filled_by(8, way => turned(plan, way)))
  tab = open_tab("/")
  var rng = random.new(each(0, 1)), left = Map<(Int, Int), List<(Text, Text)>>()
  for _ in 0..12 {
    plan = ways[rng.below(ways.size)]
    tab.visit(address_of(plan))
    expect unowned_pieces(tab) == (left.get(walls_of(plan)) else [])
    side = survey(plan).squares[rng.below(plan.plots.size)].side
    make_move(tab, any_move(edit rng, [(:scramble, 1), (:place_one, 3), (:toggle, 4)]), side)
    left[walls_of(plan)] = unowned_pieces(tab)
  }
}

test "tabs at two of its addresses see each other's moves, and can't undo them" {
  (tab, other) = (open_puzzle(), open_tab(mirror))
  press_place_one(tab, 2)
  press_place_one(other, 1)
  expect bare_ground(tab) == "311" and unowned_pieces(tab) == unowned_pieces(other)
  expect tab.is_disabled("Undo")
  press_place_one(other, 6)
  expect other.is_visible("Packed") and bare_ground(tab) == "1,056"
}

// The album has the 33 × 32, whose puzzle is half done, and the 32 × 33 has been finished.
fn with_packed_on_its_side() -> BrowserTab {
  tab = open_blank_tab()
  tab.store(:local, "album", `{"codes": ["` + nine_garden().code() + `"]}`)
  tab.visit(puzzle_address())
  press_place_one(tab, 2)
  tab.visit(on_its_side)
  press_place_one(tab, 9)
  tab.click("Album")
  tab
}

test "packing a garden on its side marks it as packed, and leaves its own puzzle half done" {
  tab = with_packed_on_its_side()
  expect tab.texts(css(".own :is(h3, .badge)")) == ["33 × 32", "Packed"]
  tab.click("Scramble 33 × 32")
  expect bare_ground(tab) == "507"
}

test "a packed garden that's removed leaves only that rosette, and is put back as packed" {
  tab = with_packed_on_its_side()
  tab.click("Remove 33 × 32")
  expect won_rosettes(tab) == ["Green fingers"]
  tab.click("Put it back")
  expect tab.texts(css(".own :is(h3, .badge)")) == ["33 × 32", "Packed"]
  expect won_rosettes(tab) == ["Peace at last", "Small holding", "Green fingers"]
}

// These are as the page used to save them, under a plan's code.
const old_two = `[{"owner":0,"x":0,"y":0,"side":18},{"owner":1,"x":18,"y":0,"side":15}]`
const old_one = `[{"owner":5,"x":29,"y":28,"side":4}]`

fn open_with_old_saves(saves: [(Text, Text)]) -> BrowserTab {
  tab = open_blank_tab()
  for (address, pieces) in saves {
    tab.store(:local, address.replace("/pack/", "puzzle "), pieces)
  }

  tab
}

fn bare_ground_at(tab: BrowserTab, address: Str) -> Text {
  tab.visit(address)
  bare_ground(tab)
}

test "a puzzle that was saved under its address opens by every way into it" {
  tab = open_with_old_saves([(puzzle_address(), old_two), (mirror, each("[]", "weeds"))])
  addresses = [mirror, puzzle_address(), address_of(turned(nine_squares(), 2)), on_its_side]
  expect addresses.map(address => bare_ground_at(tab, address)) == ["507", "507", "507", "1,056"]
}

test "an address that had no save of its own shows the old one with the most pieces" {
  saves: List<(Text, Text)> = [(puzzle_address(), old_two), (mirror, old_one)]
  tab = open_with_old_saves(if each(false, true) { saves.reversed() } else { saves })
  expect bare_ground_at(tab, "/pack/A0325B2455C2244D4154E0013F1223G1032H3142I3051") == "507"
  places: List<Text> = ["translate(0.00 0.00)", "translate(272.73 0.00)"]
  expect placed_pieces(tab).map(piece => piece.place) == places
  expect tab.texts(css(".placed text:not(.name)")) == ["18", "15"]
  expect bare_ground_at(tab, mirror) == "1,040"
}

test "two that were saved so each open at their own address, until either is played" {
  tab = open_with_old_saves([(puzzle_address(), old_two), (mirror, old_one)])
  for _ in 0..2 {
    expect (bare_ground_at(tab, puzzle_address()), bare_ground_at(tab, mirror)) == ("507", "1,040")
  }

  // An empty puzzle, or a finished one, mustn't bring an old save back.
  other = open_tab(puzzle_address())
  (step, times, bare) =
    each(("Place one", 1, "311"), ("Scramble", 1, "1,056"), ("Place one", 7, "1,056"))
  for _ in 0..times { other.click(step) }
  expect bare_ground(tab) == bare
  expect (bare_ground_at(tab, puzzle_address()), bare_ground_at(tab, mirror)) == (bare, bare)
}
