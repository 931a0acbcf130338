import ./plan { Plan }
import ./samples { drawn, nine_squares, pinwheel }
import ./survey { survey }
import ./verdict { judge }

fn objections_to(plan: Plan) -> List<Text> { objections(judge(survey(plan).squares)) }

expect objections_to(nine_squares()).is_empty()
expect objections_to(drawn(["AB", "CB"])) == ["Ada and Cleo both have 1 × 1."]

expect objections_to(pinwheel())
  == ["Edith’s plot has vanished.", "Ada, Bram, Cleo and Dev all have 1 × 1."]
