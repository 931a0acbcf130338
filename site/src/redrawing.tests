// Plays Redraw on the Garden screen.
import test_tabs { BoundingBox, BrowserTab, css, open_tab, wait }
import ./rules/gardeners
import ./rules/layout { Box }
import ./rules/plan { Owner }
import ./rules/samples { approved }
import ./steps { album_count, bed, choose, flip, garden_size, open_sketch, sides, stamp }

with test_tabs

const ines_note = "Fences slid past each other, so Ines got new neighbors."

fn open_with_ines_slid() -> BrowserTab {
  tab = open_tab("/")
  tab.set_frame_rate(4)
  expect not offers_redraw(tab)
  flip(tab, ["left of Ada and Hugo"])
  tab
}

fn offers_redraw(tab: BrowserTab) -> Bool {
  expect tab.is_visible("Redraw") == (tab.count(css(".note")) == 1)
  tab.is_visible("Redraw")
}

// Who is drawn above a gardener in the sketch, and then below, on the left and on the right.
fn neighbors(tab: BrowserTab, name: Str) -> List<Text> {
  wait(1s)
  own = rough_plot(tab, name)
  var found = List.filled(4, List<Text>())
  for other in names(tab) {
    box = rough_plot(tab, other)
    across = min(own.right(), box.right()) - max(own.x, box.x)
    down = min(own.bottom(), box.bottom()) - max(own.y, box.y)
    if across > 1.0 and down.abs() < 1.0 {
      found[if box.y < own.y { 0 } else { 1 }].push(other)
    }

    if down > 1.0 and across.abs() < 1.0 {
      found[if box.x < own.x { 2 } else { 3 }].push(other)
    }
  }

  found.map(side => side.join(" and "))
}

fn names(tab: BrowserTab) -> List<Text> {
  List.filled_by(tab.count(css(".rough")), i => gardeners.name(Owner(i)))
}

fn rough_plot(tab: BrowserTab, name: Str) -> Box {
  box = tab.bounding_box(css(`.rough[aria-label^="` + name + `"]`))
  Box { x: box.x, y: box.y, width: box.width, height: box.height }
}

test "Redraw gives a gardener the neighbors that she has in the garden" {
  tab = open_with_ines_slid()
  expect tab.texts(css(".note")) == [ines_note] and offers_redraw(tab)
  expect neighbors(tab, "Ines") == ["Femi", "Jun", "Hugo", "Greta"]
  tab.click("Redraw")
  expect neighbors(tab, "Ines") == ["Greta", "Hugo", "Femi", "Jun"] and not offers_redraw(tab)
  expect (stamp(tab), garden_size(tab)) == ("Refused", "57 × 32")
  expect tab.is_visible("Ines’s plot, with sides of 3")
  expect tab.texts(css(".objections li")) == ["Dev and Edith both have 6 × 6."]
}

test "the garden doesn't move, even for a frame" {
  tab = open_with_ines_slid()
  wait(2s)
  beds = names(tab).map(name => bed(tab, name))
  always(
    () => names(tab).map(name => bed(tab, name)) == beds,
    () => {
      tab.click("Redraw")
      wait(2s)
    },
  )
}

test "nor does its picture, when the note and the button go" {
  set_time_limit(120s)
  tab = open_with_dev_slid()
  tab.resize(each(390, 760, 1024, 1280), 800)
  wait(2s)
  before = walls_on_page(tab)
  tab.click("Redraw")
  expect walls_on_page(tab) == before
}

// It's measured from the top of the page, which may have scrolled.
fn walls_on_page(tab: BrowserTab) -> BoundingBox {
  walls = tab.bounding_box(css(".walls"))
  BoundingBox { ..walls, y: (walls.y - tab.bounding_box(css("body")).y).round() }
}

test "play goes on from the new sketch's own posts, even after a reload" {
  (tab, post) = (open_with_ines_slid(), "Flip the junction above Ines and Jun")
  tab.reload()
  expect offers_redraw(tab) and not tab.is_visible(post)
  tab.click("Redraw")
  expect tab.is_visible(post) and open_tab("/").is_visible(post)
  tab.reload()
  tab.click(post)
  expect garden_size(tab) == "99 × 61"
  expect tab.texts(css(".objections li"))
    == ["Hugo and Jun both have 19 × 19.", "Dev and Edith both have 8 × 8."]
}

test "Redraw is one step" {
  tab = open_with_ines_slid()
  for step in ["Redraw", "Undo"] { tab.click(step) }
  expect neighbors(tab, "Ines")[0] == "Femi" and tab.is_visible(ines_note) and offers_redraw(tab)
  tab.click("Undo")
  expect garden_size(tab) == "101 × 94" and tab.is_disabled("Undo")
  for _ in 0..2 { tab.click("Redo") }
  expect neighbors(tab, "Ines")[0] == "Greta" and not offers_redraw(tab) and tab.is_disabled("Redo")
}

test "one press clears every slid fence among 26 plots" {
  tab = open_sketch(
    "A243aB8698C0427Dd5e9E91a8F566bGc0e3H79ecI40b1J0044K6689La3e5M697bN365aO071cP4194Q88d9R1a5bS1b7cTb0c2Ua2c3Va5d8W3496Xa1b2Ye0fcZ172a"
  )
  tab.set_frame_rate(4)
  expect tab.is_visible("Fences slid past each other, so Bram, Xavi and Zed got new neighbors.")
  before = sides(tab)
  tab.click("Redraw")
  expect not offers_redraw(tab) and sides(tab) == before
  expect (tab.count(css(".rough")), garden_size(tab)) == (26, "727,675 × 361,292")
  expect tab.is_visible("Bram’s plot, with sides of 31,795")
  expect neighbors(tab, "Bram") == ["Edith", "Femi and Kofi", "Wren", "Quinn"]
}

fn open_with_dev_slid() -> BrowserTab {
  tab = open_tab("/")
  tab.set_frame_rate(4)
  flip(tab, ["right of Edith and Jun", "below Greta and Dev"])
  expect (stamp(tab), garden_size(tab)) == ("Approved", "65 × 47")
  expect tab.is_visible("Fences slid past each other, so Dev got new neighbors.")
  tab
}

test "the chosen plot stays chosen, and the focus moves to the sketch" {
  tab = open_with_dev_slid()
  choose(tab, "Dev")
  tab.press_in("Redraw", each("enter", "space"))
  expect neighbors(tab, "Dev") == ["Bram", "Edith", "Greta", "Cleo"]
  expect tab.texts(css(`.rough[aria-pressed="true"] span`)) == ["Dev"]
  expect tab.is_focused(css(".sketch"))
  tab.press("tab")
  expect tab.is_focused(css(".rough:first-child"))
}

test "redrawing a garden that the album has changes nothing there, nor its puzzle's address" {
  tab = open_with_dev_slid()
  saved = tab.stored(:local, "album")
  tab.click("Album")
  link = tab.attribute("Scramble 65 × 47", "href")
  for step in ["Garden", "Redraw"] { tab.click(step) }
  expect album_count(tab) == "1" and tab.stored(:local, "album") == saved
  expect tab.texts(css(".ruling p")) == ["All 10 plots are square, and no two are alike."]
  tab.click("Album")
  expect link is not none and tab.attribute("Scramble 65 × 47", "href") == link
}

test "a plan that was saved with its fences slid stays as it was saved" {
  code = approved(u16(each(0, 1))).code()
  tab = open_sketch(code)
  for step in ["Start afresh", "Undo", "Redraw"] { tab.click(step) }
  expect tab.count(css(".ruling p")) == 1 and album_count(tab) == "1"
  size = garden_size(tab)
  tab.click("Album")
  expect tab.attribute("Scramble {size}", "href") == "/pack/{code}"
}

test "on a phone nothing scrolls sideways, and the new sketch comes into sight" {
  set_time_limit(120s)
  tab = open_with_ines_slid()
  tab.resize(390, 800)
  tab.scroll_by(css("html"), 0.0, each(0.0, 400.0, 700.0))
  expect not tab.overflows_horizontally(css("html"))
  tab.click("Redraw")
  expect neighbors(tab, "Ines") == ["Greta", "Hugo", "Femi", "Jun"]
  expect not tab.overflows_horizontally(css("html"))
  sketch = tab.bounding_box(css(".sketch"))
  expect 0.0 <= sketch.y <= 800.0 - sketch.height
}
