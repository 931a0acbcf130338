// The plan that the player is working on.
import ./rules/plan_code
import ./rules/survey { survey }
import ./rules/verdict { judge }

// A first visit starts with a quarrel that one flip can settle.
const opening_code = "A0013B1042C4061D4154E5164F1233G3244H0325I2334J2465"

pub var plan = plan_code.read(opening_code) else panic("the opening plan can't be read")

pub live solved = survey(@plan)
pub live verdict = judge(@solved.squares)
