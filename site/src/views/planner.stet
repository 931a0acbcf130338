// The screen on which a plan is made.
import icons { Icon }
import ../surveyor
import ../workbench
import ./frame { Frame }
import ./garden { Garden }
import ./guide { Guide }
import ./keys { Keys, command_for }
import ./ruling { Areas, Gist, Ruling }
import ./sketch { Sketch, sketch_id }
import ./tools { Coach, PlanTools, PlotTools }

pub view Planner() at "/" in Frame {
  fn redraw() {
    workbench.perform(:redraw)
    Window.focus(sketch_id)
  }

  <div class="screen" tabindex="-1">
    <title>"Every Plot a Square"</title>
    <Keys on.press={if command_for(value, tools.commands) is some(tool) { tools.use(tool) }}/>
    <p class="lede">
      "The garden committee has fallen out over everything, even the bicycle shed. Now it wants "
      <strong>"every plot square, and no two the same size."</strong>
    </p>
    <div class="boards">
      <section class="board" aria-label="Your sketch">
        <header><h2>"Your sketch"</h2><PlanTools/></header>
        <Coach/>
        <Sketch
          solved={workbench.solved}
          chosen={workbench.chosen}
          advised={if surveyor.advice is some(:flip(junction, _)) { junction } else { none }}
          on.choose={workbench.choose(value)}
          on.flip={workbench.perform(:flip(value))}
        />
        <Gist solved={workbench.solved}/>
        <PlotTools/>
      </section>
      <section class="board lawn" aria-label="The garden">
        <header><h2>"The garden"</h2><small>"Solved exactly from your sketch"</small></header>
        <Garden solved={workbench.solved} on.choose={workbench.choose(value)}/>
        <Ruling solved={workbench.solved}>
          <button class="small" on.click={redraw()}><Icon name={icons.pencil}/>"Redraw"</button>
        </Ruling>
      </section>
    </div>
    <Areas solved={workbench.solved}/>
    <Guide/>
  </div>
}
