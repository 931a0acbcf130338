import random
import test_tabs { open_tab }
import ./steps { sides }

with test_tabs

// Remove is left out, since it may be refused, and then nothing is saved.
const buttons: List<Text> = ["Split down", "Split across", "Undo", "Redo", "Start afresh"]

test "only a tab's own edits change its sketch, and a new tab has the last one that changed" {
  set_time_limit(120s)
  tabs = [open_tab("/"), open_tab("/"), open_tab("/")]
  var sketches = tabs.map(sides), latest = sketches[0], rng = random.new(each(0..3))
  for _ in 0..20 {
    at = rng.below(tabs.size)
    if rng.below(3) == 0 {
      tabs[at].reload()
    } else {
      usable = buttons.filter(button => tabs[at].is_enabled(button))
      tabs[at].click(usable[rng.below(usable.size)])
      latest = sides(tabs[at])
      sketches[at] = latest
    }

    expect tabs.map(sides) == sketches
  }

  expect sides(open_tab("/")) == latest
}
