// The buttons round the sketch, and the keys that do the same.
import icons { Icon }
import widgets/shortcuts { Command }
import ../rules/gardeners
import ../rules/plan { Plan }
import ../workbench

pub type Tool = split_down | split_across | remove | undo | redo

pub const commands: List<Command<Tool>> = [
  Command { id: :split_down, label: "Split down", keys: "d" },
  Command { id: :split_across, label: "Split across", keys: "a" },
  Command { id: :remove, label: "Remove", keys: "r" },
  Command { id: :undo, label: "Undo", keys: "mod+z" },
  Command { id: :redo, label: "Redo", keys: "mod+shift+z" },
]

pub fn use(tool: Tool) {
  match tool {
    :split_down => workbench.split(:upright)
    :split_across => workbench.split(:level)
    :remove => workbench.remove()
    :undo => workbench.go_back()
    :redo => workbench.go_forward()
  }
}

pub view PlotTools() {
  <div class="tools" role="group" aria-label="The chosen plot">
    <span class="whose">"{gardeners.name(workbench.chosen)}’s plot"</span>
    <button on.click={use(:split_down)}><Icon name={icons.columns_2}/>"Split down"</button>
    <button on.click={use(:split_across)}><Icon name={icons.rows_2}/>"Split across"</button>
    <button on.click={use(:remove)}><Icon name={icons.shovel}/>"Remove"</button>
  </div>
}

pub view PlanTools() {
  <div class="row" style.--gap="0.1rem">
    <button
      class="ghost icon"
      aria-label="Undo"
      data-tip="Undo"
      disabled={not workbench.history.can_undo()}
      on.click={use(:undo)}
    >
      <Icon name={icons.undo_2}/>
    </button>
    <button
      class="ghost icon"
      aria-label="Redo"
      data-tip="Redo"
      disabled={not workbench.history.can_redo()}
      on.click={use(:redo)}
    >
      <Icon name={icons.redo_2}/>
    </button>
    <button class="ghost" on.click={workbench.change_to(Plan.undivided())}>"Start afresh"</button>
  </div>
}
