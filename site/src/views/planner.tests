// Reads the whole screen back, for plans of every kind, and compares it with the proved survey.
import test_tabs { BrowserTab, css, wait }
import ../rules/gardeners
import ../rules/plan { Plan, max_plots }
import ../rules/plan_code
import ../rules/samples { approved, drawn, largest, stirred }
import ../rules/square { Square }
import ../rules/survey { Survey, survey }
import ../steps { bed, garden_size, number, open_sketch, stamp }

with test_tabs

fn check_screen(plan: Plan) {
  (tab, solved) = (open_sketch(plan_code.write(plan)), survey(plan))
  tab.set_frame_rate(4)
  wait(2s)
  check_figures(tab, solved)
  check_verdict(tab, solved.squares)
  check_picture(tab, solved)
}

fn check_figures(tab: BrowserTab, solved: Survey) {
  squares = solved.squares
  expect garden_size(tab) == "{solved.width.with_commas()} × {solved.height.with_commas()}"
  expect tab.texts(css(".rough b")) == squares.map(square => square.side.with_commas())

  terms = squares.sorted_by(square => -square.side)
  expect tab.texts(css(".term b"))
    == terms.map(square => "{square.side.with_commas()}²")
      + [(solved.width * solved.height).with_commas()]
  expect tab.texts(css(".term small"))
    == terms.map(square => gardeners.name(square.owner)) + [garden_size(tab)]
}

fn check_verdict(tab: BrowserTab, squares: [Square]) {
  vanished = squares.filter(square => square.side == 0)
  tied = squares.filter(
    square => square.side > 0 and squares.count(other => other.side == square.side) > 1
  )
  expect stamp(tab)
    == if vanished.size + tied.size > 0 {
      "Refused"
    } else if squares.size > 1 {
      "Approved"
    } else {
      "Pending"
    }

  expect tab.is_visible("Scramble it") == (stamp(tab) == "Approved")
  expect tab.count(css(".tie")) == tied.size
  expect tab.texts(css(".vanished text")) == vanished.map(square => gardeners.initial(square.owner))

  objections = tab.texts(css(".objections li")).join(" ")
  for square in squares {
    (name, is_at_fault) = (gardeners.name(square.owner), vanished.has(square) or tied.has(square))
    expect objections.contains(name) == is_at_fault
    expect tab.count(css(`.offender[aria-label^="` + name + `"]`)) == Int(is_at_fault)
  }
}

fn check_picture(tab: BrowserTab, solved: Survey) {
  unit = number(tab, ".walls", "width") / F64(solved.width)
  expect is_near(number(tab, ".walls", "height"), solved.height, unit)
  expect tab.count(css(".bed")) == solved.squares.size
  for square in solved.squares {
    box = bed(tab, gardeners.name(square.owner))
    expect is_near(box.x, square.x, unit) and is_near(box.y, square.y, unit)
    expect is_near(box.width, square.side, unit) and is_near(box.height, square.side, unit)
  }
}

// A corner is drawn to two decimal places.
fn is_near(drawn: F64, length: Int, unit: F64) -> Bool { (drawn - F64(length) * unit).abs() < 0.01 }

test "the screen shows a plan's own figures, offenders and squares, whatever its size" {
  check_screen(stirred(each(0, 1), each(1, 2, 5, 9, 16, max_plots)))
}

test "the screen shows a plan with a vanished plot, and a gardener missing from the middle" {
  check_screen(drawn(["AAZ", "DEZ", "DCC"]))
}

test "the screen shows an approved garden whose fences slid past each other" {
  solved = approved(u16(each(0, 1))).solved
  expect solved.plan.plots.any(plot => solved.has_slid(plot))
  check_screen(solved.plan)
}

// The page's numbers are JavaScript's, which the tests of the rules don't use.
test "the largest garden that's known is exact in the page too" {
  check_screen(largest())
  expect open_sketch(plan_code.write(largest())).texts(css(".total b")) == ["477,101,859,216"]
}
