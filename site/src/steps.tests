// What the page tests share for the sketch, the commissions and the album. The rest is in
// puzzle_steps.tests.
import test_tabs { BrowserTab, css, open_blank_tab }
import ./rules/layout { Box }

// These two flips each settle the opening quarrel, with gardens of 65 × 47 and 57 × 55.
pub const first_cure = "Flip the junction right of Edith and Jun"
pub const second_cure = "Flip the junction below Greta and Dev"
pub const first_cure_notice = "New in the album: 65\u{a0}×\u{a0}47."

pub fn open_sketch(code: Str) -> BrowserTab {
  tab = open_blank_tab()
  tab.store(:local, "plan", `"` + code + `"`)
  tab.visit("/")
  tab
}

pub fn garden_size(tab: BrowserTab) -> Text { tab.texts(css(".tape text")).join(" × ") }

pub fn stamp(tab: BrowserTab) -> Text { tab.texts(css(".stamp")).join("") }

// The sides as the sketch shows them, in the order that the plots were made.
pub fn sides(tab: BrowserTab) -> Text { tab.texts(css(".rough b")).join(" ") }

pub fn choose(tab: BrowserTab, name: Str) { tab.click(css(`.rough[aria-label^="` + name + `"]`)) }

// Reads a gardener's bed back from the picture, measured from the walls' top left corner.
pub fn bed(tab: BrowserTab, name: Str) -> Box {
  group = `.bed[data-owner="` + name + `"]`
  corner =
    (tab.attribute(css(group), "transform") else "").replace("translate(", "").replace(")", "")
  [x, y] = corner.split(' ').list().map(word => word.to_float() else panic("not a number"))
    else panic("not a corner")

  Box {
    x: x - number(tab, ".walls", "x"),
    y: y - number(tab, ".walls", "y"),
    width: number(tab, "{group} .crop", "width"),
    height: number(tab, "{group} .crop", "height"),
  }
}

pub fn number(tab: BrowserTab, selector: Str, attribute: Str) -> F64 {
  (tab.attribute(css(selector), attribute) else "").to_float() else panic("not a number")
}

// Flips each junction in turn. One is named as its post is, such as "above Dev and Edith".
pub fn flip(tab: BrowserTab, junctions: [Str]) {
  for junction in junctions { tab.click("Flip the junction {junction}") }
}

// These meet the first commission in par, and with two flips wasted.
pub const two_flips: [Str; _] = ["above Dev and Edith", "below Edith and Greta"]

pub const four_flips: [Str; _] = [
  "above Dev and Edith",
  "right of Dev and Edith",
  "above Dev and Edith",
  "below Edith and Greta",
]

pub fn flip_count(tab: BrowserTab) -> Text { tab.texts(css(".flips")).join("") }

// What a commission says of an approved plan.
pub fn outcome(tab: BrowserTab) -> Text { tab.texts(css(".outcome p")).join(" ") }

pub fn album_count(tab: BrowserTab) -> Text { tab.texts(css(".tally")).join("") }

// These read the album's screen.
pub fn own_gardens(tab: BrowserTab) -> List<Text> { tab.texts(css(".own h3")) }

pub fn won_rosettes(tab: BrowserTab) -> List<Text> { tab.texts(css(".won b")) }

// Goes to the list of commissions, and reads the results that it has.
pub fn results(tab: BrowserTab) -> List<Text> {
  tab.click("Commissions")
  tab.texts(css(".medal"))
}
