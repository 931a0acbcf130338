import test_tabs { BrowserTab, css, open_tab }
import ./rules/commission { Commission }
import ./steps {
  album_count, flip, flip_count, four_flips, garden_size, open_sketch, outcome, own_gardens,
  results, stamp, two_flips, won_rosettes,
}

with test_tabs

const gold_in_two: List<Text> = ["Gold in 2 flips"]

fn play(tab: BrowserTab, number: Int, junctions: [Str]) {
  for step in ["Commissions", "Commission {number}"] { tab.click(step) }
  flip(tab, junctions)
}

test "making par wins gold, which stays when its garden is removed from the album" {
  tab = open_tab("/")
  expect results(tab).is_empty() and tab.count(css("small", text: "No result yet")) == 12
  play(tab, 1, two_flips)
  expect tab.texts(css(".medal")) == ["Gold"]
  expect results(tab) == gold_in_two and album_count(tab) == "1"
  for step in ["Album", "Remove 61 × 69"] { tab.click(step) }
  tab.reload()
  expect results(tab) == gold_in_two and album_count(tab) == "0"
}

test "more flips win silver, Undo wins them back, and a later silver doesn't replace the gold" {
  tab = open_tab("/")
  play(tab, 1, four_flips)
  expect outcome(tab) == "Met in 4 flips." and tab.texts(css(".medal")) == ["Silver"]
  expect results(tab) == ["Silver in 4 flips"]
  tab.back()
  for _ in 0..4 { tab.click("Undo") }
  expect flip_count(tab) == "0 flips"
  flip(tab, two_flips)
  expect results(tab) == gold_in_two
  tab.back()
  tab.click("Restart")
  flip(tab, four_flips)
  expect outcome(tab) == "Met in 4 flips." and results(tab) == gold_in_two
}

test "only the largest plot for Ines wins the third" {
  tab = open_tab("/")
  play(tab, 3, ["above Bram and Cleo", "above Ada and Bram"])
  expect (stamp(tab), garden_size(tab)) == ("Approved", "33 × 65") and results(tab).is_empty()
  tab.back()
  tab.click("Restart")
  flip(tab, ["above Ada and Bram", "right of Edith and Ines", "below Ines and Cleo"])
  expect garden_size(tab) == "94 × 115" and tab.is_visible("Ines’s plot, with sides of 60")
  expect results(tab) == ["Gold in 3 flips"]
  expect tab.texts(css("li:has(.medal) h2")) == ["Commission 3"]
}

test "the fourth is judged on the garden, where Bram and Cleo meet though the sketch parts them" {
  tab = open_tab("/")
  play(tab, 4, ["above Ada and Bram", "above Cleo and Dev"])
  expect (stamp(tab), garden_size(tab)) == ("Approved", "47 × 65") and results(tab).is_empty()
  tab.back()
  flip(tab, ["right of Femi and Ines"])
  expect garden_size(tab) == "55 × 57" and album_count(tab) == "2"
  expect results(tab) == ["Gold in 3 flips"]
}

test "a commission leaves the Garden screen's sketch and its Undo alone" {
  tab = open_tab("/")
  tab.press("d")
  play(tab, 1, two_flips)
  expect results(tab) == gold_in_two
  tab.click("Garden")
  expect tab.count(css(".rough")) == 11 and open_tab("/").count(css(".rough")) == 11
  tab.click("Undo")
  expect tab.count(css(".rough")) == 10 and tab.is_disabled("Undo")
}

test "nothing that's done on the Garden screen meets a commission" {
  tab = open_sketch(Commission.first.code)
  flip(tab, two_flips)
  tab.click("Album")
  expect own_gardens(tab) == ["61 × 69"] and results(tab).is_empty()
  tab.click("Commission 1")
  expect (garden_size(tab), flip_count(tab)) == ("23 × 25", "0 flips")
}

test "each tab has its own attempt, and they share the best result" {
  (first, second) = (open_tab("/commissions/1"), open_tab("/commissions/1"))
  flip(first, two_flips)
  expect (garden_size(second), flip_count(second)) == ("23 × 25", "0 flips")
  flip(second, four_flips)
  for tab in [first, second] {
    expect results(tab) == gold_in_two
    tab.reload()
    expect results(tab) == gold_in_two
  }
}

// Tabs that save at the same moment each write without having seen the other's result. Two browsers
// stand in for them, and what one wrote then lands on top of the other's.
test "tabs that win at the same moment lose nothing, whichever saves last" {
  (golden, silver) = (open_tab("/commissions/1"), open_tab("/commissions/1", browser: "other"))
  flip(golden, two_flips)
  flip(silver, four_flips)
  (last, tab, key) =
    each((golden, silver, "awards/1 gold 2"), (silver, golden, "awards/1 silver 4"))
  tab.store_file(key, (last.stored_file(key) else panic("it wasn't saved")).body)
  tab.reload()
  expect results(tab) == gold_in_two
}

test "a result that a reload kept from being saved is saved then" {
  tab = open_tab("/commissions/1")
  flip(tab, two_flips)
  tab.store_file("awards/1 gold 2", none)
  tab.reload()
  expect results(tab) == gold_in_two
}

test "a damaged result costs no other" {
  tab = open_tab("/commissions/1")
  flip(tab, two_flips)
  tab.store_file("awards/2 gold 2", "weeds".bytes)
  tab.reload()
  expect results(tab) == gold_in_two
}

// Learns the way from the hints, and then goes the same way without them.
fn win_gold(tab: BrowserTab, commission: Commission) {
  play(tab, commission.number(), [])
  var posts = List<Text>()
  for _ in 0..commission.par {
    tab.click("Hint")
    posts.push(tab.name_of(css(".advised")))
    tab.click(css(".advised"))
  }

  expect not is_master(tab)
  tab.back()
  for step in ["Restart"] + posts { tab.click(step) }
}

fn is_master(tab: BrowserTab) -> Bool {
  tab.click("Album")
  expect tab.count(css(".rosettes li")) == 7
  won_rosettes(tab).has("Master planner")
}

test "the twelfth gold wins the seventh rosette" {
  set_time_limit(120s)
  tab = open_tab("/")
  for commission in Commission.all { win_gold(tab, commission) }
  expect is_master(tab) and is_master(open_tab("/"))
  expect results(tab) == Commission.all.map(commission => "Gold in {commission.par} flips")
}
