// The plan that the player is working on.
import extra/undo
import ./rules/edits { Junction }
import ./rules/plan { Plan }
import ./rules/plan_code
import ./rules/survey { survey }
import ./rules/verdict { judge }

// A first visit starts with a quarrel that one flip can settle.
const opening_code = "A0013B1042C4061D4154E5164F1233G3244H0325I2334J2465"

pub var plan = plan_code.read(opening_code) else panic("the opening plan can't be read")
pub var history = undo.History<Plan>.new()

pub live junctions = edits.junctions(@plan)
pub live solved = survey(@plan)
pub live verdict = judge(@solved.squares)

pub fn flip(junction: Junction) {
  // A second click can arrive before the first one has been drawn.
  if @junctions.has(junction) { change_to(edits.flip(@plan, junction)) }
}

pub fn go_back() { @history.undo(edit @plan) }

pub fn go_forward() { @history.redo(edit @plan) }

fn change_to(next: Plan) {
  @history.change(edit @plan, (edit current) => current = next)
}
