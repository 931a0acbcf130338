import test_tabs { BrowserTab, css, open_tab }
import ../steps { flip }

with test_tabs

// Every size on the screen has to be in an element that doesn't wrap, and that's one line tall.
fn check_sizes(tab: BrowserTab, count: Int) {
  sizes = css("main :is(.size, .gist b, .total small, .cards h3)")
  expect tab.texts(sizes).all(text => text.contains(" × ")) and tab.count(sizes) == count
  expect tab.texts(css("main")).join("").split_text(" × ").list().size == count + 1
  expect tab.bounding_boxes(sizes).all(box => box.height < 32.0)
}

test "no size breaks across lines, however narrow the phone" {
  set_time_limit(120s)
  (address, junctions, count) = each<(Text, List<Text>, Int)>(
    ("/", ["above Hugo and Ines"], 5),
    ("/commissions", [], 3),
    ("/commissions/2", ["below Jun and Femi"], 4),
    ("/album", [], 2),
  )
  tab = open_tab(address)
  tab.set_frame_rate(4)
  flip(tab, junctions.map(junction => junction[..]))
  for width in 240..=390 by 10 {
    tab.resize(width, 800)
    check_sizes(tab, count)
  }
}

test "nor does one in a notice" {
  tab = open_tab("/commissions/2")
  flip(tab, ["below Jun and Femi"])
  for step in ["Album", "Remove 47 × 65"] { tab.click(step) }
  expect tab.is_visible("New in the album: 47\u{a0}×\u{a0}65.")
  expect tab.is_visible("Removed 47\u{a0}×\u{a0}65 from the album.")
}
