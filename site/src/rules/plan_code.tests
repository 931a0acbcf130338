import ./classic { Classic }
import ./plan { max_plots }
import ./samples { drawn, stirred }

expect write(drawn(["AB", "CB"])) == "A0011B1022C0112"

// An older version of the page saved a half-done puzzle under its plan's code, and that's still
// looked up, so a plan's spelling mustn't change.
test "a code is spelled as it always was" {
  classic = Classic.all[each(0, 1)]
  expect classic.garden().code() == classic.code
}

test "a plan reads back as it was written" {
  plan = stirred(each(0..3), each(1, 2, 9, 21, max_plots))
  expect read(write(plan)) == plan
}

test "a code that's cut short or garbled isn't a plan" {
  expect read(each("", "A001", "A0011B1022", "a0011", "A00!1", "A0011A1021", "é0011")) is none
}

test "a damaged code is refused, or else is another whole plan" (at: u8, damage: Text) {
  whole = write(drawn(["AAB", "DEB", "DCC"]))
  cut = Int(at) % whole.size
  code = "{whole[..cut]}{damage}{whole[cut + 1..]}"
  expect read(code) is none or read(code)?.plots.size == code.size / 5
}

test "each post of a plan has a code of its own, and no other code is a post" {
  plan = stirred(each(0..3), each(2, 13, max_plots))
  for junction in edits.junctions(plan) { expect read_post(write_post(junction), plan) == junction }
  expect read_post(each("", "0", "00", "zz", "100"), plan) is none
}
