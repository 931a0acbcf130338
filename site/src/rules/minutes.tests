import ./plan { Plan, max_plots }
import ./samples { drawn, largest, nine_garden, nine_squares, pinwheel }
import ./survey { survey }
import ./verdict { judge }

fn objections_to(plan: Plan) -> List<Text> { objections(judge(survey(plan).squares)) }

expect objections_to(nine_squares()).is_empty()
expect objections_to(drawn(["AB", "CB"])) == ["Ada and Cleo both have 1 × 1."]

expect objections_to(pinwheel())
  == ["Edith’s plot has vanished.", "Ada, Bram, Cleo and Dev all have 1 × 1."]

expect slid_note(survey(nine_squares())) is none
expect slid_note(survey(pinwheel())) is none

expect slid_note(survey(largest()))
  == "Fences slid past each other, so Greta and Yara got new neighbors."

fn lack_in_nine(wish: Wish) -> Text? { lack(wish, nine_garden()) }

expect lack_in_nine(:approval) is none and lack_in_nine(:walls(32, 33)) is none
expect lack_in_nine(:walls(104, 105)) == "The walls should be 104 × 105, either way round."
expect lack_in_nine(:largest(8)) == "Ada has the largest plot, but Ines should have it."
expect lack_in_nine(:apart(2, 0)) == "Ada and Cleo share a fence of length 3 in the garden."

// With so few sizes, most lists have several ties and a vanished plot or two.
type Side = Int where 0 <= it <= 9
type Sides = List<Side> where it.size <= max_plots

test "each offender is read out once, with their own fault, and nobody else is" (sides: Sides) {
  // The owners run backward, so that nobody's number is their place in the list.
  squares =
    List.filled_by(sides.size, i => Square { owner: Owner(25 - i), x: 0, y: 0, side: sides[i] })
  sentences = objections(judge(squares))
  for square in squares {
    name = gardeners.name(square.owner)
    said = sentences.filter(sentence => sentence.contains(name))
    alike = sides.count(side => side == square.side)
    if square.side == 0 {
      expect said == ["{name}’s plot has vanished."]
    } else if alike == 1 {
      expect said.is_empty()
    } else {
      ending = "{if alike == 2 { "both" } else { "all" }} have {square.side} × {square.side}."
      expect said.size == 1 and said[0].ends_with(ending)
    }
  }
}
