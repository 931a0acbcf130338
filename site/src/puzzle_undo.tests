import random
import test_tabs { BrowserTab, css, open_tab }
import ./puzzle_steps {
  Drawn, Move, address_of, any_move, bare_ground, carry, make_move, nine_sides, open_puzzle,
  place_by_keys, placed_pieces, press_place_one, progress, puzzle_address,
}
import ./rules/classic { Classic }
import ./rules/samples { largest }

with test_tabs

test "a Scramble can be undone, and a new step leaves nothing to redo" {
  tab = open_puzzle()
  expect tab.is_disabled("Undo") and tab.is_disabled("Redo")
  press_place_one(tab, 3)
  expect bare_ground(tab) == "311"
  before = placed_pieces(tab)
  tab.click("Scramble")
  expect bare_ground(tab) == "1,056"
  tab.click("Undo")
  expect bare_ground(tab) == "311" and placed_pieces(tab) == before
  tab.press("ctrl+z")
  expect bare_ground(tab) == "507"
  tab.click("Redo")
  expect bare_ground(tab) == "311"
  tab.press_in("Take back the 15", "enter")
  expect bare_ground(tab) == "536" and tab.is_disabled("Redo")
}

test "Place one is one step with all that it took back, and letting go is none" {
  tab = open_puzzle()
  place_by_keys(tab, 4)
  expect bare_ground(tab) == "1,040"
  tab.click("Place one")
  expect bare_ground(tab) == "732"
  tab.click("Undo")
  expect bare_ground(tab) == "1,040" and tab.is_visible("Pick up the 18")
  expect tab.attribute(css(".placed"), "transform") == "translate(0.00 0.00)"
  tab.press_in("Pick up the 9", "enter")
  tab.press("escape")
  tab.click("Redo")
  expect bare_ground(tab) == "732"
}

test "undoing the last piece reopens a puzzle, which stays packed in the album" {
  tab = open_tab("/album")
  tab.click("Scramble 112 × 75")
  press_place_one(tab, 13)
  expect tab.is_visible("Packed")
  tab.click("Undo")
  expect progress(tab).starts_with("1 plot to go.") and bare_ground(tab) == "9"
  tab.reload()
  expect bare_ground(tab) == "9" and tab.is_disabled("Undo")
  tab.click("Album")
  expect tab.texts(css(".classics li:first-child .badge")) == ["Packed"]
}

test "a move in another tab makes a tab forget its steps, and an Undo is shared" {
  (first, second) = (open_puzzle(), open_puzzle())
  press_place_one(first, 2)
  expect bare_ground(first) == "507"
  press_place_one(second, 1)
  expect (bare_ground(first), bare_ground(second)) == ("311", "311") and first.is_disabled("Undo")
  second.click("Undo")
  expect (bare_ground(first), bare_ground(second)) == ("507", "507")
}

// The garden, and the order of the pieces in the tray.
data Scene { garden: List<Drawn>, tray: List<Text> }

fn scene(tab: BrowserTab) -> Scene {
  Scene { garden: placed_pieces(tab), tray: tab.texts(css(".piece")) }
}

// What a tab should show after each Undo and each Redo, with the nearest last.
data Steps { past: List<Scene> = [], future: List<Scene> = [] }

const odds: List<(Move, Int)> = [
  (:reload, 1), (:leave, 1), (:scramble, 3), (:toggle, 4), (:place_one, 4), (:undo, 6), (:redo, 3),
]

test "whatever changes the garden is one step, which only its own tab can undo, and exactly" {
  set_time_limit(120s)
  tabs = [open_puzzle(), open_puzzle()]
  var rng = random.new(each(0..6)), steps = [Steps {}, Steps {}], at = 0
  empty = placed_pieces(tabs[0])

  // Starting near the end lets a run finish the puzzle, and undo that.
  press_place_one(tabs[0], 7)
  tabs[0].reload()
  for _ in 0..50 {
    if rng.below(10) == 0 { at = 1 - at }
    (tab, other, move) = (tabs[at], tabs[1 - at], any_move(edit rng, odds))
    before = scene(tab)
    make_move(tab, move, nine_sides[rng.below(9)])
    after = scene(tab)
    is_change = after.garden != before.garden and move != :reload and move != :leave
    edit own = steps[at]
    match move {
      :undo => {
        expect after == (own.past.pop() else before)
        if is_change { own.future.push(before) }
      }
      :redo => {
        expect after == (own.future.pop() else before)
        if is_change { own.past.push(before) }
      }
      :reload | :leave => own = Steps {}
      else => if is_change { own = Steps { past: own.past + [before] } }
    }

    if is_change {
      steps[1 - at] = Steps {}
      expect placed_pieces(other) == if tab.is_visible("Packed") { empty } else { after.garden }
    }

    for i, each_tab in tabs {
      expect each_tab.is_disabled("Undo") == steps[i].past.is_empty()
      expect each_tab.is_disabled("Redo") == steps[i].future.is_empty()
    }
  }
}

fn copy_storage(from: BrowserTab, to: BrowserTab, is_heard: Bool) {
  for key in from.stored_keys(:local) { to.store(:local, key, from.stored(:local, key), is_heard) }
}

test "a tab that slept through another's moves can't undo or redo over them" {
  set_time_limit(120s)
  (tab, other) = (open_puzzle(), open_tab(puzzle_address(), browser: "other"))
  press_place_one(tab, 3)
  tab.click("Undo")
  copy_storage(tab, other, is_heard: true)

  // The last leaves the garden looking as the sleeper left it, but the 15 is now the other's move.
  for move in each<List<Move>>([:place_one, :place_one], [:scramble], [:toggle, :place_one]) {
    make_move(other, move, 15)
  }

  copy_storage(other, tab, is_heard: false)
  for move in each<List<Move>>(
    [:undo],
    [:redo],
    [:scramble, :undo, :undo],
    [:place_one, :undo, :undo],
  ) {
    make_move(tab, move, 15)
  }

  expect placed_pieces(tab) == placed_pieces(other) and tab.is_disabled("Undo")
  tab.reload()
  expect placed_pieces(tab) == placed_pieces(other)
}

test "the keys still work when the button that was pressed has been disabled" {
  tab = open_puzzle()
  press_place_one(tab, 9)
  tab.press("ctrl+z")
  expect bare_ground(tab) == "1"
  tab.click("Redo")
  expect tab.is_visible("Packed") and tab.is_disabled("Redo")
  tab.press("ctrl+z")
  expect bare_ground(tab) == "1"
}

test "a drag is a step if it moves a piece or takes it out, and otherwise leaves Redo alone" {
  tab = open_puzzle()
  place_by_keys(tab, 4)
  start = placed_pieces(tab)
  for (x, y) in [(31.0, 30.0), (45.0, 10.0)] {
    carry(tab, css(".placed"), x, y)
    tab.pointer_up()
    expect placed_pieces(tab) != start
    tab.click("Undo")
    expect placed_pieces(tab) == start
  }

  // It's dropped where it was, then where it's refused, and then a loose one is dropped outside.
  for (piece, x, y) in [
    (css(".placed"), 3.0, 3.0), (css(".placed"), 16.0, 16.0), ("Pick up the 9", 45.0, 10.0),
  ] {
    carry(tab, piece, x, y)
    tab.pointer_up()
    expect placed_pieces(tab) == start and tab.is_enabled("Redo")
  }

  tab.click("Undo")
  expect bare_ground(tab) == "1,056" and tab.is_disabled("Undo")
}

test "scrambling an empty garden is no step, here or to another tab" {
  (tab, other) = (open_puzzle(), open_puzzle())

  // The 4 is last seen away from its own place.
  place_by_keys(tab, 4)
  tab.press_in("Take back the 4", "enter")
  tab.click("Place one")
  tab.click("Undo")
  for each_tab in [other, tab] { each_tab.click("Scramble") }
  tab.click("Redo")
  expect bare_ground(tab) == "732"
}

test "Undo and Redo let go of a piece, even one that's being dragged" {
  tab = open_puzzle()
  press_place_one(tab, 1)
  for (key, bare) in [("ctrl+z", "1,056"), ("ctrl+shift+z", "732")] {
    carry(tab, "Pick up the 4", 30.0, 30.0)
    expect tab.count(css(".aimed")) == 1
    tab.press(key)
    expect tab.count(css(".nook, .aimed, .carried")) == 0
    tab.pointer_up()
    expect bare_ground(tab) == bare
  }
}

test "a piece can be undone out of the garden while it's being dragged" {
  tab = open_puzzle()
  press_place_one(tab, 1)
  carry(tab, css(".placed"), 24.0, 24.0)
  tab.press("ctrl+z")
  tab.pointer_up()
  expect bare_ground(tab) == "1,056" and tab.is_enabled("Redo")
  carry(tab, "Pick up the 4", 30.0, 30.0)
  tab.pointer_up()
  expect bare_ground(tab) == "1,040"
}

test "a puzzle's steps are untouched by another puzzle, and its keys by another screen" {
  tab = open_puzzle()
  press_place_one(tab, 2)
  press_place_one(open_tab("/pack/{Classic.brooks.code}"), 1)
  tab.click("Undo")
  expect bare_ground(tab) == "732"
  tab.click("Garden")
  tab.press("ctrl+z")
  tab.back()
  expect bare_ground(tab) == "732" and tab.is_disabled("Undo") and tab.is_disabled("Redo")
}

test "steps can be undone when nothing more can be saved" {
  tab = open_puzzle()
  press_place_one(tab, each(0, 1))
  before = placed_pieces(tab)
  tab.set_storage_full(true)
  press_place_one(tab, 2)
  for _ in 0..2 { tab.click("Undo") }
  expect placed_pieces(tab) == before and tab.is_enabled("Redo")
}

test "a puzzle's buttons fit on one line of a phone" {
  tab = open_tab(address_of(largest()))
  tab.resize(340, 700)
  boxes = ["Undo", "Redo", "Place one", "Scramble"].map(button => tab.bounding_box(button))
  expect boxes.all(box => box.x >= 0.0 and box.x + box.width <= 340.0 and box.width >= 24.0)
  expect boxes.all(box => (box.y - boxes[0].y).abs() < 4.0)
  expect not tab.overflows_horizontally(css("html"))
}
