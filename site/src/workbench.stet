// The plan that the player is working on.
import storage
import extra/undo
import widgets/toasts
import ./rules/edits { Junction, Run }
import ./rules/minutes
import ./rules/perfect { Perfect }
import ./rules/plan { Owner, Plan, max_plots }
import ./rules/plan_code
import ./rules/redraw { redraw }
import ./rules/survey { survey }
import ./shelf

// A first visit starts with a quarrel that one flip can settle.
const opening_code = "A0013B1042C4061D4154E5164F1233G3244H0325I2334J2465"

// Each tab has a plan of its own, and a new tab starts from the one that was changed last.
live latest_code = storage.slot<Text>("plan", opening_code)

live own_code = storage.slot<Text>(
  "own plan",
  "",
  area: :session,
  shows_notice: false,
  on.outside_change: catch_up(),
)

pub var plan = saved_plan()
pub var history = undo.History<Plan>.new()
var last_chosen: Owner = 0

// Some plot is always chosen, even after the last choice has been removed or undone.
pub live chosen = @plan.plot_of(@last_chosen)?.owner else @plan.plots[0].owner
live junctions = edits.junctions(@plan)
pub live solved = survey(@plan)
live approved = Perfect.of(@solved)

// The plan is this tab's own from the start, so that a reload brings it back even before an edit.
task keep_own_plan {
  restart on @plan

  @own_code.set(plan_code.write(@plan))
}

pub fn choose(owner: Owner) { @last_chosen = owner }

// Everything that can change the sketch.
pub type Act = flip(Junction) | split(Run) | remove | redraw | start_from(Plan) | undo | redo

// Back and Forward can wake a copy of the page whose tab has since sketched on in another. It may
// not have been told, so it looks before it acts, and `catch_up` runs if it was behind.
pub fn perform(act: Act) {
  @own_code.read_again()
  match act {
    // A second click can arrive before the first one has been drawn.
    :flip(junction) => if @junctions.has(junction) { change_to(edits.flip(@plan, junction)) }
    :split(run) => split(run)
    :remove => remove()
    :redraw => if redraw(@solved) is some(next) { change_to(next) }
    :start_from(next) => change_to(next)
    :undo => if @history.undo(edit @plan) { save() }
    :redo => if @history.redo(edit @plan) { save() }
  }
}

fn catch_up() {
  @history.clear()
  @plan = saved_plan()
}

fn split(run: Run) {
  // The newcomer may be a gardener who was chosen and removed, and mustn't take the choice back.
  @last_chosen = @chosen
  match edits.split(@plan, @chosen, run) {
    some(next) => change_to(next)
    none => toasts.show("All {max_plots} gardeners have a plot already.")
  }
}

fn remove() {
  match edits.remove(@plan, @chosen) {
    some(next) => change_to(next)
    none if @plan.plots.size == 1 => toasts.show("The last plot has to stay.")
    none => toasts.show(minutes.hemmed_in_note(@plan, @chosen))
  }
}

fn change_to(next: Plan) {
  @history.change(edit @plan, (edit current) => current = next)
  save()
}

fn saved_plan() -> Plan {
  plan_code.read(@own_code.value) else plan_code.read(@latest_code.value) else opening_plan()
}

fn save() {
  @latest_code.set(plan_code.write(@plan))
  if @approved is some(garden) { shelf.file(garden) }
}

fn opening_plan() -> Plan {
  plan_code.read(opening_code) else panic("the opening plan can't be read")
}
