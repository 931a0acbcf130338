import json
import test_tabs { BrowserTab, css, open_tab }
import ../rules/album { Album }
import ../rules/classic { Classic }
import ../rules/plan_code
import ../rules/samples { nine_squares, turned, two_ways }
import ../steps { first_cure, first_cure_notice, garden_size, open_sketch, stamp }

with test_tabs

const remark = "The album has these squares already, fitted together another way."

fn says_another_way(tab: BrowserTab) -> Bool { tab.has_text(css(".ruling"), remark) }

test "the verdict says why Brooks's mother's way isn't kept" {
  tab = open_sketch("B1023C2051A5072E2145D4154G5264F6277H0017J1325I4466L1537K3546M3667")
  expect (stamp(tab), garden_size(tab)) == ("Refused", "308 × 141") and not says_another_way(tab)
  tab.click("Flip the junction above Hugo and Bram")
  expect (stamp(tab), garden_size(tab)) == ("Approved", "112 × 75")
  expect says_another_way(tab) and tab.texts(css(".tally")) == ["0"]
  tab.reload()
  expect says_another_way(tab)
}

test "it doesn't say so of Brooks's own way" {
  tab = open_tab("/album")
  tab.click("Sketch from 112 × 75")
  expect stamp(tab) == "Approved" and not says_another_way(tab)
}

test "nor of his garden on its side" {
  tab = open_sketch("A0628B0436C0014D1134E1041F2768G2637H3567I3355J3143K4253L4062M5265")
  expect (stamp(tab), garden_size(tab)) == ("Approved", "75 × 112") and not says_another_way(tab)
}

test "nor of a garden that has just gone in" {
  tab = open_tab("/")
  tab.click(first_cure)
  expect tab.is_visible(first_cure_notice) and not says_another_way(tab)
}

test "it's said just when the album has the squares and not this arrangement, however it's turned" {
  ways = two_ways(nine_squares())
  tab = open_sketch(plan_code.write(turned(ways[0], each(0..8))))
  expect stamp(tab) == "Approved"
  (same, other) = (plan_code.write(ways[0]), plan_code.write(ways[1]))
  unrelated = plan_code.write(nine_squares())

  // The album changes as it would in another tab. Only a hand-edited one has both ways.
  albums: List<List<Text>> = [[], [other], [same], [unrelated, other], [unrelated], [other, same]]
  for codes in albums {
    tab.store(:local, "album", json.encode(Album { codes }))
    expect says_another_way(tab) == (codes.has(other) and not codes.has(same))
  }
}

test "it's never said of a classic, however it's turned" {
  plan = turned(each(Classic.brooks, Classic.duijvestijn).garden().solved.plan, each(0..8))
  tab = open_sketch(plan_code.write(plan))
  expect stamp(tab) == "Approved" and not says_another_way(tab)
}
