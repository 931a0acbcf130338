// What the page tests have in common.
import test_tabs { BrowserTab, css }

// These two flips each settle the opening quarrel, with gardens of 65 × 47 and 57 × 55.
pub const first_cure = "Flip the junction right of Edith and Jun"
pub const second_cure = "Flip the junction below Greta and Dev"

pub fn garden_size(tab: BrowserTab) -> Text { tab.texts(css(".tape text")).join(" × ") }

pub fn stamp(tab: BrowserTab) -> Text { tab.texts(css(".stamp")).join("") }

// The sides as the sketch shows them, in the order that the plots were made.
pub fn sides(tab: BrowserTab) -> Text { tab.texts(css(".rough b")).join(" ") }

pub fn choose(tab: BrowserTab, name: Str) { tab.click(css(`.rough[aria-label^="` + name + `"]`)) }
