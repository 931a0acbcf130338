// The buttons round the Garden screen's sketch, and the keys that do the same.
import icons { Icon }
import widgets/shortcuts { Command }
import ../rules/gardeners
import ../rules/plan { Plan }
import ../surveyor
import ../workbench
import ./advice { Advice }
import ./undoing { UndoButtons, undo_commands }

pub type Tool = split_down | split_across | remove | hint | undo | redo

pub const commands: List<Command<Tool>> = [
  Command { id: :split_down, label: "Split down", keys: "d" },
  Command { id: :split_across, label: "Split across", keys: "a" },
  Command { id: :remove, label: "Remove", keys: "r" },
  Command { id: :hint, label: "Hint", keys: "h" },
] + undo_commands(Tool.undo, Tool.redo)

pub fn use(tool: Tool) {
  match tool {
    :split_down => workbench.perform(:split(:upright))
    :split_across => workbench.perform(:split(:level))
    :remove => workbench.perform(:remove)
    :hint => surveyor.toggle()
    :undo => workbench.perform(:undo)
    :redo => workbench.perform(:redo)
  }
}

pub view PlotTools() {
  <div class="tools" role="group" aria-label="The chosen plot">
    <span class="whose">"{gardeners.name(workbench.chosen)}’s plot"</span>
    <button on.click={use(:split_down)}><Icon name={icons.columns_2}/>"Split down"</button>
    <button on.click={use(:split_across)}><Icon name={icons.rows_2}/>"Split across"</button>
    <button on.click={use(:remove)}><Icon name={icons.shovel}/>"Remove"</button>
  </div>
}

// Says what to do next, which is the surveyor's advice if there is any.
pub view Coach() {
  is_advising = surveyor.advice is not none

  <Advice is_advising={is_advising} aria-pressed={is_advising} on.click={use(:hint)}>
    match surveyor.advice {
      none => "Click a round post to flip its junction. Pick a plot to split it."
      some(:thinking) => "The surveyor is pacing it out…"
      some(:flip(_, 1)) => "Flip the gold post for a garden that’s new to your album."
      some(:flip(_, flips)) => "Follow the gold post. A new garden is {flips} flips away."
      some(:split(more)) => "It can’t be done with fewer than nine plots. Add {more} more."
      some(:stumped) => "The surveyor can’t find a new garden from here. Add or remove a plot."
    }
  </Advice>
}

pub view PlanTools() {
  <UndoButtons
    can_undo={workbench.history.can_undo()}
    can_redo={workbench.history.can_redo()}
    on.undo={use(:undo)}
    on.redo={use(:redo)}
  />
  <button class="ghost" on.click={workbench.perform(:start_from(Plan.undivided()))}>
    "Start afresh"
  </button>
}
