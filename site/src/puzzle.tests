import json
import random
import test_tabs { BrowserTab, css, open_blank_tab, open_tab }
import ./puzzle_steps {
  address_of, any_move, bare_ground, carry, click_at, make_move, nine_sides, open_puzzle,
  place_by_keys, placed_pieces, press_place_one, progress, puzzle_address,
}
import ./rules/classic { Classic }
import ./rules/plan_code
import ./rules/samples { largest, mothers_way, nine_squares, pinwheel }
import ./steps { first_cure, won_rosettes }
import ./rules/square { Square }

with test_tabs

const saved_key = "pieces 33x32 1,4,7,8,9,10,14,15,18"

test "an approved plan is scrambled, packed, and marked so in the album" {
  tab = open_tab("/")
  tab.click(first_cure)
  tab.click("Scramble it")
  expect bare_ground(tab) == "3,055" and tab.count(css(".piece")) == 10
  press_place_one(tab, 10)
  expect tab.is_visible("Packed") and bare_ground(tab) == "0" and tab.is_disabled("Place one")
  tab.click("Album")
  expect tab.texts(css(".own .badge")) == ["Packed"] and tab.count(css(".classics .badge")) == 0
  expect won_rosettes(tab) == ["Peace at last", "Green fingers"]
}

test "a puzzle can be finished with the keys alone" {
  tab = open_puzzle()
  for side in [18, 15, 7, 8, 14, 4, 10, 1] { place_by_keys(tab, side) }
  expect bare_ground(tab) == "81" and progress(tab).starts_with("1 plot to go.")
  place_by_keys(tab, 9)
  expect tab.is_visible("Packed")
}

test "the arrow keys go round the nooks, and Escape lets go" {
  tab = open_puzzle()
  tab.press_in("Pick up the 18", "enter")
  expect tab.count(css(".nook")) == 4
  tab.press("left")
  expect progress(tab) == "The 18 would go 15 across and 14 down."
  tab.press("right")
  tab.press("right")
  expect progress(tab) == "The 18 would go 15 across and 0 down."
  tab.press("escape")
  expect tab.count(css(".nook")) == 0 and bare_ground(tab) == "1,056"
}

test "a piece is placed by two clicks, and taken back by one" {
  tab = open_puzzle()
  tab.click("Pick up the 10")
  click_at(tab, 27.0, 26.0)
  expect bare_ground(tab) == "956" and tab.texts(css(".placed text")) == ["10", "Greta"]
  expect tab.attribute(css(".placed"), "transform") == "translate(348.48 333.33)"
  click_at(tab, 27.0, 26.0)
  expect bare_ground(tab) == "1,056"
}

test "a piece isn't put on top of another" {
  tab = open_puzzle()
  place_by_keys(tab, 18)
  tab.click("Pick up the 4")
  click_at(tab, 6.0, 6.0)
  expect tab.is_visible("A plot has to fit snugly in a corner, and there’s none for it there.")
  expect bare_ground(tab) == "732"
}

// The 14 is at the top left, and the 18 is in the hand with nowhere to go.
fn without_room() -> BrowserTab {
  tab = open_puzzle()
  for side in [14, 15, 10] { place_by_keys(tab, side) }
  tab.click("Pick up the 9")
  tab.press("left")
  tab.press("enter")
  tab.click("Pick up the 18")
  tab
}

test "the page says when a piece has no room at all" {
  tab = without_room()
  expect progress(tab).starts_with("There’s no room left for that one.")
  tab.click("Take back the 9")
  expect bare_ground(tab) == "535"
}

test "a click on a plot then takes it back, as the page says" {
  tab = without_room()
  click_at(tab, 5.0, 5.0)
  expect bare_ground(tab) == "{454 + 14 * 14}" and tab.count(css(".toast")) == 0
}

test "scrambling empties the garden and the hand, and shuffles the tray" {
  tab = open_puzzle()
  before = tab.texts(css(".piece"))
  tab.click("Place one")
  tab.click("Pick up the 4")
  tab.click("Scramble")
  expect bare_ground(tab) == "1,056" and tab.count(css(".nook")) == 0
  after = tab.texts(css(".piece"))
  expect after != before and after.sorted() == before.sorted()
}

test "a link to a refused plan, or to no plan, isn't a puzzle" {
  tab = open_tab("/pack/{each("weeds", plan_code.write(pinwheel()))}")
  tab.click("Pick one from the album.")
  tab.click("Scramble 112 × 75")
  expect bare_ground(tab) == "8,400"
}

test "a piece is dragged in, moved, and dragged out" {
  tab = open_puzzle()
  carry(tab, "Pick up the 10", 4.0, 6.0)
  expect progress(tab) == "The 10 would go 0 across and 0 down." and tab.count(css(".carried")) == 1
  tab.pointer_up()
  expect bare_ground(tab) == "956" and tab.count(css(".carried")) == 0

  carry(tab, css(".placed"), 27.0, 26.0)
  tab.pointer_up()
  expect tab.attribute(css(".placed"), "transform") == "translate(348.48 333.33)"

  carry(tab, css(".placed"), 45.0, 10.0)
  tab.pointer_up()
  expect bare_ground(tab) == "1,056" and tab.count(css(".nook")) == 0
}

test "a drag that's given up, or ends nowhere, leaves the piece where it was" {
  tab = open_puzzle()
  place_by_keys(tab, 4)
  is_given_up = each(true, false)
  if is_given_up {
    carry(tab, css(".placed"), 30.0, 30.0)
    tab.press("escape")
  } else {
    carry(tab, css(".placed"), 16.0, 16.0)
  }

  tab.pointer_up()
  expect tab.attribute(css(".placed"), "transform") == "translate(0.00 0.00)"
  expect tab.count(css(".carried")) == 0 and tab.count(css(".nook")) == 0
}

test "a finger can drag a piece or tap it into place, and a canceled touch places nothing" {
  tab = open_blank_tab()
  tab.add_touch_screen()
  tab.visit(puzzle_address())
  for side in [18, 15] {
    tab.finger_down("Pick up the {side}", 12.0, 12.0)
    for x in [300.0, 350.0] { tab.finger_move(css("#ground"), x, 100.0) }
    if side == 18 { tab.cancel_touch() } else { tab.finger_up() }
  }

  expect bare_ground(tab) == "831" and tab.count(css(".carried")) == 0
  tab.tap("Pick up the 14")
  tab.finger_down(css("#ground"), 60.0, 60.0)
  tab.finger_up()
  expect bare_ground(tab) == "635"
}

test "a piece that's dragged a little and dropped in its own place stays there" {
  tab = open_puzzle()
  place_by_keys(tab, 18)
  carry(tab, css(".placed"), 8.0, 8.0)
  tab.pointer_up()
  expect bare_ground(tab) == "732"
}

test "a half-done puzzle is kept, and a finished one starts over" {
  tab = open_puzzle()
  for side in [18, 15] { place_by_keys(tab, side) }
  tab.click("Album")
  tab.click("Scramble 112 × 75")
  expect bare_ground(tab) == "8,400"
  tab.visit(puzzle_address())
  expect bare_ground(tab) == "507"
  press_place_one(tab, 7)
  expect bare_ground(tab) == "0"
  tab.reload()
  expect bare_ground(tab) == "1,056"
}

test "a copied link opens the same puzzle, unsolved, in a friend's browser" {
  tab = open_puzzle()
  tab.click("Place one")
  tab.click("Copy a link to this puzzle")
  link = tab.copied() else panic("nothing was copied")
  expect link.starts_with("http") and link.ends_with(tab.address())
  expect bare_ground(open_tab(tab.address(), browser: "friend")) == "1,056"
}

test "saved pieces that break the rules go back to the tray, and none changes its size" {
  tab = open_puzzle()
  saved: List<Square> = [
    Square { owner: 7, x: 0, y: 0, side: 18 },
    Square { owner: 1, x: 5, y: 5, side: 15 },
    Square { owner: 2, x: 30, y: 0, side: 7 },
    Square { owner: 3, x: Int.max_value(), y: Int.min_value(), side: 8 },
    Square { owner: 20, x: 20, y: 20, side: 2 },
    Square { owner: 5, x: 29, y: 28, side: 4 },
  ]

  tab.store(:local, each(saved_key, "puzzle {plan_code.write(nine_squares())}"), json.encode(saved))
  tab.reload()
  expect bare_ground(tab) == "{1056 - 18 * 18 - 4 * 4}" and tab.count(css(".placed")) == 2
}

test "a piece that's taken back stays out after a reload, and the others stay in" {
  tab = open_puzzle()
  for side in [18, 15, 7] { place_by_keys(tab, side) }
  tab.click("Take back the 15")
  tab.reload()
  expect bare_ground(tab) == "{1056 - 18 * 18 - 7 * 7}" and tab.is_visible("Pick up the 15")
}

test "a puzzle isn't marked as packed until its last piece is in" {
  tab = open_tab("/album")
  tab.click("Scramble 112 × 75")
  press_place_one(tab, 12)
  album = open_tab("/album")
  expect album.count(css(".badge")) == 0 and not tab.is_visible("Packed")
  tab.click("Place one")
  expect album.count(css(".badge")) == 1 and tab.is_visible("Packed")
}

test "the largest garden that's known can be packed" {
  tab = open_tab(address_of(largest()))
  expect bare_ground(tab) == "477,101,859,216"
  press_place_one(tab, 25)
  expect bare_ground(tab) == "1,288,225"
  place_by_keys(tab, 1135)
  expect tab.is_visible("Packed")
}

test "help puts in the last piece of a packing that isn't the garden's own" {
  tab = open_tab("/pack/{Classic.brooks.code}")
  all_but_one = mothers_way().filter(square => square.side != 19)
  tab.store(:local, "pieces 112x75 3,5,9,11,14,19,20,24,31,33,36,39,42", json.encode(all_but_one))
  tab.reload()
  expect bare_ground(tab) == "361"
  tab.click("Place one")
  expect bare_ground(tab) == "0" and tab.is_visible("Packed")
}

test "a second tab doesn't save over a half-done puzzle" {
  (first, second) = (open_puzzle(), open_puzzle())
  for side in [18, 15, 7, 8, 14, 4] { place_by_keys(first, side) }
  first.close()
  place_by_keys(second, 1)
  second.reload()
  expect bare_ground(second) == "{10 * 10 + 9 * 9}"
}

test "moves that are shared between two tabs come to the same as in one" {
  set_time_limit(120s)
  tabs = [open_puzzle(), open_puzzle()]
  alone = open_tab(tabs[0].address(), browser: "alone")
  var rng = random.new(each(0..3))
  for _ in 0..30 {
    move = any_move(edit rng, [(:scramble, 1), (:reload, 1), (:place_one, 3), (:toggle, 5)])
    side = nine_sides[rng.below(9)]
    for tab in [tabs[rng.below(2)], alone] {
      make_move(tab, move, side)

      // A finished puzzle starts over, as it does in any other tab.
      if tab.is_visible("Packed") { tab.reload() }
    }

    for tab in tabs { expect placed_pieces(tab) == placed_pieces(alone) }
  }
}

// It has placed the 18, and hasn't heard that another tab went on to place the 15.
fn sleeping_tab() -> BrowserTab {
  tab = open_puzzle()
  other = open_tab(tab.address(), browser: "other")
  place_by_keys(tab, 18)
  for side in [18, 15] { place_by_keys(other, side) }
  tab.store(:local, saved_key, other.stored(:local, saved_key), is_heard: false)
  tab
}

test "a tab that slept through another's moves doesn't save over them" {
  tab = sleeping_tab()
  tab.click("Place one")
  tab.reload()
  expect bare_ground(tab) == "{1056 - 18 * 18 - 15 * 15 - 14 * 14}"
}

test "nor does it by taking a piece back" {
  tab = sleeping_tab()
  tab.click("Take back the 18")
  tab.reload()
  expect bare_ground(tab) == "{1056 - 15 * 15}"
}

test "nor by putting one down where it saw room" {
  tab = sleeping_tab()
  place_by_keys(tab, 4)
  expect tab.count(css(".toast")) == 0
  tab.reload()
  expect bare_ground(tab) == "{1056 - 18 * 18 - 15 * 15}"
}

test "a puzzle that's finished in one tab stays so there, and starts over in the other" {
  (first, second) = (open_puzzle(), open_puzzle())
  press_place_one(first, 8)
  second.click("Place one")
  expect second.is_visible("Packed") and bare_ground(first) == "1,056"
}

test "a puzzle can be played to the end when nothing more can be saved" {
  tab = open_puzzle()
  press_place_one(tab, each(0, 1))
  tab.set_storage_full(true)
  press_place_one(tab, tab.count(css(".piece:not(.gone)")))
  expect tab.is_visible("Packed")
  tab.click("Take back the 1")
  expect bare_ground(tab) == "1"
}

// Does what the line under the garden says, checks that it worked, and returns that line's advice.
fn follow_advice(tab: BrowserTab, edit rng: random.Rng) -> Text {
  (advice, before) = (progress(tab).cut_text(". ").1 else progress(tab), tab.count(css(".placed")))
  match advice {
    "Drag one in, or click it and then its place." => {
      loose = nine_sides.map(side => "Pick up the {side}").filter(it => tab.is_visible(it))
      tab.click(loose[rng.below(loose.size)])
      expect tab.count(css(`.piece[aria-pressed="true"]`)) == 1
    }
    "Choose a gold dot, by pointing or with the arrow keys and Enter." => {
      for _ in 0..=rng.below(3) { tab.press("left") }
      tab.press("enter")
      expect tab.count(css(".placed")) == before + 1
    }
    "Click a plot in the garden to take it back." => {
      plot = css(`.placed[data-owner="` + placed_pieces(tab)[rng.below(before)].owner + `"]`)
      tab.click(plot)
      expect tab.count(plot) == 0 and tab.count(css(".placed")) == before - 1
    }
    else => panic("this advice isn't tried: {advice}")
  }

  advice
}

test "whatever the page tells the player to do works" {
  set_time_limit(120s)
  tab = open_puzzle()
  var rng = random.new(each(0, 1)), followed = Set<Text>()
  for _ in 0..30 { followed.add(follow_advice(tab, edit rng)) }
  expect followed.size == 3
}
