import test_tabs { BrowserTab, css, open_tab, wait }
import ../steps {
  album_count, flip, flip_count, four_flips, garden_size, outcome, sides, stamp, two_flips,
}

with test_tabs

fn standing(tab: BrowserTab) -> (Text, Text, Text) {
  (stamp(tab), garden_size(tab), flip_count(tab))
}

test "a commission shows its wish and par, counts flips, and offers the next once it's met" {
  tab = open_tab("/commissions/1")
  expect tab.texts(css(".wish, .par")) == ["Any approved plan", "Par 2"]
  expect standing(tab) == ("Refused", "23 × 25", "0 flips")
  flip(tab, two_flips[..1])
  expect standing(tab) == ("Refused", "49 × 55", "1 flip")
  expect outcome(tab) == "" and not tab.is_visible("Next commission")
  flip(tab, two_flips[1..])
  expect standing(tab) == ("Approved", "61 × 69", "2 flips")
  expect outcome(tab) == "Met in 2 flips." and album_count(tab) == "1"
  tab.click("Next commission")
  expect tab.address() == "/commissions/2" and flip_count(tab) == "0 flips"
  expect tab.texts(css(".wish")) == ["Walls of 104 × 105, either way round"]
}

test "nothing but a flip changes a commission's sketch" {
  tab = open_tab("/commissions/1")
  flip(tab, two_flips[..1])
  before = sides(tab)
  tab.click(css(`.bed[data-owner="Edith"]`))
  for key in ["d", "a", "r"] { tab.press(key) }
  expect sides(tab) == before and flip_count(tab) == "1 flip"
  for button in ["Split down", "Split across", "Remove", "Start afresh"] {
    expect not tab.is_visible(button)
  }

  tab.click("Garden")
  expect garden_size(tab) == "101 × 94" and tab.texts(css(".whose")) == ["Ada’s plot"]
}

test "a commission says when fences have slid, and why it has no Redraw" {
  why = "A commission allows only flips, so its sketch can’t be redrawn."
  tab = open_tab("/commissions/4")
  expect not tab.is_visible(why)
  flip(tab, ["above Cleo and Dev"])
  expect tab.count(css(".note")) == 1 and tab.is_visible(why) and not tab.is_visible("Redraw")
}

test "a flip that swings a fence back counts, and flipping can go on after the wish is met" {
  tab = open_tab("/commissions/1")
  flip(tab, four_flips[..2])
  expect standing(tab) == ("Refused", "23 × 25", "2 flips")
  flip(tab, four_flips[2..])
  expect outcome(tab) == "Met in 4 flips."
  flip(tab, ["above Ada and Bram"])
  expect (flip_count(tab), outcome(tab)) == ("5 flips", "")
}

test "Undo and Redo move the count, by button or key, and Restart leaves neither" {
  tab = open_tab("/commissions/1")
  flip(tab, two_flips)
  tab.click("Undo")
  expect standing(tab) == ("Refused", "49 × 55", "1 flip")
  tab.click("Redo")
  expect outcome(tab) == "Met in 2 flips."
  for key in ["ctrl+z", "ctrl+z", "ctrl+z", "ctrl+shift+z"] { tab.press(key) }
  expect standing(tab) == ("Refused", "49 × 55", "1 flip")
  tab.click("Restart")
  tab.reload()
  expect standing(tab) == ("Refused", "23 × 25", "0 flips")
  expect tab.is_disabled("Undo") and tab.is_disabled("Redo")
}

test "an approved plan that misses the wish goes into the album, and is told what it lacks" {
  (number, junctions, size, lack) = each<(Int, List<Text>, Text, Text)>(
    (2, ["below Jun and Femi"], "47 × 65", "The walls should be 104 × 105, either way round."),
    (
      3,
      ["above Bram and Cleo", "above Ada and Bram"],
      "33 × 65",
      "Ada has the largest plot, but Ines should have it.",
    ),
    (
      4,
      ["above Ada and Bram", "above Cleo and Dev"],
      "47 × 65",
      "Bram and Cleo share a fence of length 1 in the garden.",
    ),
  )
  tab = open_tab("/commissions/{number}")
  flip(tab, junctions.map(junction => junction[..]))
  expect (stamp(tab), garden_size(tab), outcome(tab)) == ("Approved", size, lack)
  expect album_count(tab) == "1" and not tab.is_visible("Next commission")
}

test "an attempt outlasts a reload and other screens, with its Undo and Redo" {
  tab = open_tab("/commissions/1")
  flip(tab, two_flips)
  tab.click("Undo")
  match each("reload", "Album", "other") {
    "reload" => tab.reload()
    "Album" => {
      tab.click("Album")
      tab.back()
    }
    else => {
      tab.visit("/commissions/2")
      flip(tab, ["below Jun and Femi"])
      tab.visit("/commissions/1")
    }
  }

  expect standing(tab) == ("Refused", "49 × 55", "1 flip")
  tab.click("Redo")
  expect outcome(tab) == "Met in 2 flips."
  for _ in 0..2 { tab.click("Undo") }
  expect standing(tab) == ("Refused", "23 × 25", "0 flips")
}

test "an older copy of the page takes up the attempt where its tab has got to" {
  tab = open_tab("/commissions/1")
  tab.store(:session, "attempt 1", `{"posts": ["21", "34"], "flips": 1, "has_help": false}`)
  tab.press("ctrl+shift+z")
  expect standing(tab) == ("Approved", "61 × 69", "2 flips")
}

test "its Restart also replaces the attempt that its tab has got to" {
  tab = open_tab("/commissions/1")
  tab.click("Restart")
  tab.store(:session, "attempt 1", `{"posts": ["21", "34"], "flips": 1, "has_help": true}`)
  tab.click("Restart")
  tab.reload()
  expect standing(tab) == ("Refused", "23 × 25", "0 flips") and tab.is_disabled("Redo")
}

test "a garbled attempt starts over" {
  tab = open_tab("/commissions/1")
  flip(tab, two_flips)
  garbled = each(
    "weeds",
    `{"posts": ["21", "34"], "flips": 2}`,
    `{"posts": ["21", "34"], "flips": 3, "has_help": false}`,
    `{"posts": ["21", "99"], "flips": 1, "has_help": false}`,
  )
  tab.store(:session, "attempt 1", garbled, is_heard: false)
  tab.reload()
  expect standing(tab) == ("Refused", "23 × 25", "0 flips") and tab.is_disabled("Redo")
  flip(tab, two_flips)
  expect outcome(tab) == "Met in 2 flips."
}

test "a commission can be played while nothing can be saved" {
  tab = open_tab("/commissions/1")
  tab.set_storage_full(true)
  flip(tab, two_flips)
  expect outcome(tab) == "Met in 2 flips."
}

test "a garden that's removed stays out of the album until the attempt arrives at it again" {
  tab = open_tab("/commissions/1")
  flip(tab, two_flips)
  for step in ["Album", "Remove 61 × 69"] { tab.click(step) }
  tab.back()
  expect outcome(tab) == "Met in 2 flips." and album_count(tab) == "0"
  for step in ["Undo", "Redo"] { tab.click(step) }
  expect album_count(tab) == "1"
}

test "the gardeners whom the wish names are marked in both pictures, and nobody else is" {
  (address, names) = each<(Text, List<Text>)>(
    ("/", []),
    ("/commissions/2", []),
    ("/commissions/3", ["Ines"]),
    ("/commissions/4", ["Bram", "Cleo"]),
  )
  tab = open_tab(address)
  wait(1s)
  expect tab.texts(css(".rough.named span")) == names
  expect tab.count(css(".garden .named")) == names.size
  for name in names {
    owner = `[data-owner="` + name + `"]`
    (x, y) = middle(tab, ".named{owner}")
    (bed_x, bed_y) = middle(tab, ".bed{owner}")
    expect (x - bed_x).hypot(y - bed_y) < 1.0
  }
}

fn middle(tab: BrowserTab, selector: Str) -> (F64, F64) {
  box = tab.bounding_box(css(selector))
  (box.x + box.width / 2.0, box.y + box.height / 2.0)
}
