// Gardens with the same walls and squares share one half-done puzzle.
import test_tabs { BrowserTab, css, open_tab }
import ./puzzle { bare_ground, open_puzzle, place_by_keys }
import ./steps { first_cure, second_cure }

with test_tabs

const mirror = "/pack/A3052B0031C1133D0114E4255F3243G2345H1324I0425"
const on_its_side = "/pack/A0022B0215C1234D1445E2051F2132G3153H3344I4355"

fn help(tab: BrowserTab, times: Int) {
  for _ in 0..times { tab.click("Place one") }
}

// Each placed piece's width and place as it's drawn, whoever's it is.
fn drawn_pieces(tab: BrowserTab) -> List<(Text, Text)> {
  pieces = List.filled_by(tab.count(css(".placed")), i => {
    // The walls are the picture's first child.
    piece = ".placed:nth-child({i + 2})"
    width = tab.attribute(css("{piece} .crop"), "width") else panic("it has no width")
    (width, tab.attribute(css(piece), "transform") else panic("it has no place"))
  })

  pieces.sorted()
}

test "a half-done puzzle is the same from the verdict, from the album and after Redraw" {
  tab = open_tab("/")
  for step in [first_cure, second_cure, "Scramble it"] { tab.click(step) }
  help(tab, 4)
  expect [25, 24, 23, 22].all(side => tab.is_visible("Take back the {side}"))
  pieces = drawn_pieces(tab)
  var addresses = Set.of([tab.address()])
  ways: List<List<Text>> = [["Album", "Scramble 65 × 47"], ["Garden", "Redraw", "Scramble it"]]
  for way in ways {
    for step in way { tab.click(step) }
    addresses.add(tab.address())
    expect bare_ground(tab) == "841" and drawn_pieces(tab) == pieces
    tab.reload()
    expect bare_ground(tab) == "841" and drawn_pieces(tab) == pieces
  }

  expect addresses.size == 3
}

test "a garden's mirror has the same puzzle, and the garden on its side has another" {
  tab = open_puzzle()
  place_by_keys(tab, 18)
  tab.visit(mirror)
  expect bare_ground(tab) == "732" and tab.is_visible("Take back the 18")
  expect tab.attribute(css(".placed"), "transform") == "translate(0.00 0.00)"
  tab.visit(on_its_side)
  expect bare_ground(tab) == "1,056" and drawn_pieces(tab).is_empty()
}
