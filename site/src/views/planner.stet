// The screen on which a plan is made.
import icons { Icon }
import ../surveyor
import ../workbench
import ./boards { Boards }
import ./frame { Frame }
import ./guide { Guide }
import ./keys { Keys, command_for }
import ./sketch { sketch_id }
import ./tools { Coach, PlanTools, PlotTools }

pub view Planner() at "/" in Frame {
  fn redraw() {
    workbench.perform(:redraw)
    Window.focus(sketch_id)
  }

  <div class="screen" tabindex="-1">
    <title>"Every Plot a Square"</title>
    <Keys on.press={if command_for(value, tools.commands) is some(tool) { tools.use(tool) }}/>
    <p class="lede">
      "The garden committee has fallen out over everything, even the bicycle shed. Now it wants "
      <strong>"every plot square, and no two the same size."</strong>
    </p>
    <Boards
      solved={workbench.solved}
      chosen={workbench.chosen}
      advised={if surveyor.advice is some(:flip(junction, _)) { junction } else { none }}
      on.choose={workbench.choose(value)}
      on.flip={workbench.perform(:flip(value))}
    >
      view beside_heading() { <PlanTools/> }
      view above_sketch() { <Coach/> }
      view below_sketch() { <PlotTools/> }
      view beside_slid_note() {
        <button class="small" on.click={redraw()}><Icon name={icons.pencil}/>"Redraw"</button>
      }
    </Boards>
    <Guide/>
  </div>
}
