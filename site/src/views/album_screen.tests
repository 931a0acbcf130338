import test_tabs { BrowserTab, css, open_tab, role }
import ../steps {
  first_cure, first_cure_notice, garden_size, open_sketch, own_gardens, second_cure, stamp,
  won_rosettes,
}

with test_tabs

fn with_two_gardens() -> BrowserTab {
  tab = open_tab("/")
  for step in [first_cure, "Undo", second_cure, "Album"] { tab.click(step) }
  tab
}

test "a new album has only the classics, and a refused plan doesn't go in" {
  tab = open_tab("/")
  tab.click("Split down")
  tab.click("Album")
  expect own_gardens(tab).is_empty() and tab.is_visible("Flip some junctions")
  expect tab.texts(css(".classics h3")) == ["112 × 75", "112 × 112"]
  expect tab.texts(css(".classics .count")) == ["13 plots", "21 plots"]
  expect tab.count(css(".won")) == 0
}

test "approved plans go in, newest first, and outlast a reload" {
  tab = with_two_gardens()
  tab.reload()
  expect own_gardens(tab) == ["57 × 55", "65 × 47"]
  expect tab.texts(css(".tally")) == ["2"] and won_rosettes(tab) == ["Peace at last"]
  expect tab.texts(css(`.own [data-owner="Hugo"] text`)) == ["30", "Hugo", "24", "Hugo"]
  expect tab.is_visible(role(:img, "Squares with sides of 23, 17, 25, 3, 22, 6, 11, 24, 5, 19"))
}

test "a portrait gives each plot its own side, to the last one" {
  tab = open_tab("/album")
  expect tab.texts(css(`.classics [data-owner="Kofi"] text`)) == ["5", "29", "Kofi"]
  expect tab.texts(css(`.classics [data-owner="Una"] text`)) == ["33", "Una"]
}

test "finding a garden again doesn't add it twice" {
  tab = open_tab("/")
  for step in [first_cure, "Undo", "Redo", "Undo", first_cure] { tab.click(step) }
  expect tab.texts(css(".tally")) == ["1"]
  expect tab.is_visible(first_cure_notice) and tab.count(css(".toast")) == 1
}

test "a garden that's removed can be put back" {
  tab = with_two_gardens()
  tab.click("Remove 65 × 47")
  expect own_gardens(tab) == ["57 × 55"]
  tab.click("Put it back")
  expect own_gardens(tab) == ["65 × 47", "57 × 55"]
  expect tab.is_visible("Put 65\u{a0}×\u{a0}47 back in the album.")
}

test "it's put back even if the sketch has since filed the same squares another way" {
  removed = "A0022B2051C2143D4154E0215F1223G1335H3344I3455J5065"
  tab = open_sketch("A3052B0031C1133D0114E4255F3243G2345H1324I0425J5065")
  tab.store(:local, "album", `{"codes": ["` + removed + `"]}`)
  for step in ["Album", "Remove 65 × 32", "Garden", "Split down", "Undo"] { tab.click(step) }
  another_way = "The album has these squares already, fitted together another way."
  expect not tab.is_visible(another_way) and tab.texts(css(".tally")) == ["1"]
  tab.click("Put it back")
  expect tab.is_visible(another_way)
  expect tab.is_visible("Put 65\u{a0}×\u{a0}32 back, in place of the garden with the same squares.")
  tab.click("Album")
  expect own_gardens(tab) == ["65 × 32"]
  expect tab.attribute("Scramble 65 × 32", "href") == "/pack/{removed}"
}

test "one that the sketch has since filed again is put back, and is there once" {
  tab = open_tab("/")
  for step in [first_cure, "Album", "Remove 65 × 47", "Garden", "Undo", "Redo", "Put it back"] {
    tab.click(step)
  }

  expect tab.is_visible("Put 65\u{a0}×\u{a0}47 back in the album.")
  tab.click("Album")
  expect own_gardens(tab) == ["65 × 47"]
}

test "a classic opens in the sketch, without becoming the player's or losing their work" {
  tab = open_tab("/album")
  tab.click("Sketch from 112 × 112")
  expect (stamp(tab), garden_size(tab)) == ("Approved", "112 × 112")
  expect tab.texts(css(".tally")) == ["0"]
  tab.click("Undo")
  expect garden_size(tab) == "101 × 94"
}

test "two tabs fill one album, and each keeps its own sketch" {
  (first, second) = (open_tab("/"), open_tab("/"))
  first.click(first_cure)
  second.click(second_cure)
  expect (garden_size(first), garden_size(second)) == ("65 × 47", "57 × 55")
  first.click("Album")
  expect own_gardens(first) == ["57 × 55", "65 × 47"]
}

test "a tab that hasn't heard of another's garden doesn't save over it" {
  other = open_tab("/", browser: "other")
  other.click(second_cure)
  tab = open_tab("/")
  tab.store(:local, "album", other.stored(:local, "album"), is_heard: false)
  tab.click(first_cure)
  tab.click("Album")
  expect own_gardens(tab) == ["65 × 47", "57 × 55"]
}

test "nor does it lose that garden by removing one of its own" {
  both = with_two_gardens().stored(:local, "album")
  tab = open_tab("/", browser: "other")
  for step in [first_cure, "Album"] { tab.click(step) }
  tab.store(:local, "album", both, is_heard: false)
  tab.click("Remove 65 × 47")
  tab.reload()
  expect own_gardens(tab) == ["57 × 55"]
}

test "a garden that's removed stays out until the sketch arrives at it again" {
  tab = with_two_gardens()
  tab.click("Remove 57 × 55")
  tab.click("Garden")
  expect garden_size(tab) == "57 × 55" and tab.texts(css(".tally")) == ["1"]
  for step in ["Undo", "Redo"] { tab.click(step) }
  expect tab.texts(css(".tally")) == ["2"]
}

test "the page doesn't claim to have kept a plan that it couldn't save" {
  tab = open_tab("/")
  tab.set_storage_full(true)
  tab.click(first_cure)
  expect stamp(tab) == "Approved" and not tab.is_visible(first_cure_notice)
}
