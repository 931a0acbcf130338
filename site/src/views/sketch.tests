import test_tabs { BoundingBox, BrowserTab, css, open_tab, wait }
import ../steps { first_cure, garden_size, sides, stamp }

with test_tabs

test "one flip gets the opening plan approved" {
  tab = open_tab("/")
  expect tab.texts(css(".offender span")) == ["Dev", "Edith"]
  tab.click(first_cure)
  expect (stamp(tab), garden_size(tab)) == ("Approved", "65 × 47")
  expect sides(tab) == "23 17 25 3 22 6 11 24 5 19"
  expect tab.is_visible("All 10 plots are square, and no two are alike.")
  expect tab.count(css(".offender")) == 0 and tab.count(css(".tie")) == 0
}

test "a plot that vanishes is named, and marked where it was" {
  tab = open_tab("/")
  tab.click("Flip the junction above Hugo and Ines")
  expect (stamp(tab), garden_size(tab)) == ("Refused", "10 × 11")
  expect tab.texts(css(".objections li")) == [
    "Femi’s plot has vanished.",
    "Hugo and Jun both have 5 × 5.",
    "Ada, Bram, Greta and Ines all have 3 × 3.",
    "Dev and Edith both have 2 × 2.",
  ]
  expect tab.texts(css(".vanished text")) == ["F"]
  expect tab.count(css(".offender")) == 9
}

test "the page says when fences have slid past each other" {
  tab = open_tab("/")
  expect tab.count(css(".note")) == 0
  tab.click("Flip the junction left of Ada and Hugo")
  expect tab.texts(css(".note")) == ["Fences slid past each other, so Ines got new neighbors."]
}

test "a flipped post keeps the focus, and flips back" {
  tab = open_tab("/")
  tab.press_in(first_cure, "enter")
  expect garden_size(tab) == "65 × 47"
  tab.press("enter")
  expect garden_size(tab) == "101 × 94"
}

test "a flip can be undone and redone" {
  tab = open_tab("/")
  expect tab.is_disabled("Undo") and tab.is_disabled("Redo")
  tab.click(first_cure)
  tab.click("Undo")
  expect garden_size(tab) == "101 × 94"
  tab.click("Redo")
  expect garden_size(tab) == "65 × 47"
}

test "a post shows the fence that it would move" {
  tab = open_tab("/")
  post = `[aria-label="Flip the junction above Ada and Bram"]`
  expect tab.attribute(css("{post} + .swing .before"), "y2") == "40%"
  expect tab.attribute(css("{post} + .swing .after"), "x1") == "0%"
  expect tab.attribute(css("{post} + .swing .after"), "y1") == "40%"
}

// The fence numbers at a target's left, top, right and bottom. The opening plan is 6 by 5.
fn fences_round(tab: BrowserTab, target: Str) -> List<F64> {
  (sketch, box) = (tab.bounding_box(css(".sketch")), tab.bounding_box(target))
  (x, y) = (box.x - sketch.x, box.y - sketch.y)
  (column, row) = (sketch.width / 6.0, sketch.height / 5.0)
  [x / column, y / row, (x + box.width) / column, (y + box.height) / row].map(at => at.round())
}

test "plots and posts are drawn where the plan has them" {
  tab = open_tab("/")
  expect fences_round(tab, "Femi’s plot, with sides of 13") == [1.0, 2.0, 3.0, 3.0]
  expect fences_round(tab, "Edith’s plot, with sides of 15") == [5.0, 1.0, 6.0, 4.0]
  expect fences_round(tab, first_cure) == [6.0, 4.0, 6.0, 4.0]
}

// The post that's drawn is a circle in the middle of its button.
fn covers(post: BoundingBox, diameter: F64, label: BoundingBox) -> Bool {
  (x, y) = (post.x + post.width / 2.0, post.y + post.height / 2.0)
  across = x - x.clamp(label.x, label.x + label.width)
  down = y - y.clamp(label.y, label.y + label.height)
  across.hypot(down) < diameter / 2.0
}

test "no post covers a name or a side in the opening sketch, or in any commission's start" {
  set_time_limit(120s)
  number = each(0..=12)
  tab = open_tab(if number == 0 { "/" } else { "/commissions/{number}" })
  tab.set_reduced_motion(true)

  // The gold post is larger than the rest.
  tab.click("Hint")
  wait(1s)
  labels = css(".rough > *")
  var covered = List<(Int, Text)>()
  for width in [320, 360, 390, 600, 760, 1280] {
    tab.resize(width, 800)
    (posts, texts) = (tab.bounding_boxes(css(".post")), tab.texts(labels))
    expect texts.size == posts.size + 2

    // This is --post in sketch.css.
    widest_post = min(16.0, tab.bounding_box(css(".paper")).height / 23.0)
    gold = tab.bounding_box(css(".advised"))
    for i, label in tab.bounding_boxes(labels) {
      if posts.any(post => covers(post, widest_post, label))
          or covers(gold, widest_post * 1.35, label) {
        covered.push((width, texts[i]))
      }

      // It mustn't keep clear by being too small to read.
      expect label.height >= 10.0
    }
  }

  expect covered == []
}
