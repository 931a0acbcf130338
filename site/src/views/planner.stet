// The screen on which a plan is made.
import icons { Icon }
import ../workbench
import ./frame { Frame }
import ./garden { Garden }
import ./ruling { Areas, Ruling }
import ./sketch { Sketch }

pub view Planner() at "/" in Frame {
  <title>"Every Plot a Square"</title>
  <p class="lede">
    "The committee has fallen out over everything. It now insists that every plot be a square, and "
    <strong>"no two the same size"</strong>". Click a round post to flip its junction."
  </p>
  <div class="boards">
    <section class="board" aria-label="Your sketch">
      <header><h2>"Your sketch"</h2><HistoryButtons/></header>
      <Sketch/>
    </section>
    <section class="board lawn" aria-label="The garden">
      <header><h2>"The garden"</h2><small>"Solved exactly from your sketch"</small></header>
      <Garden/>
      <Ruling/>
    </section>
  </div>
  <Areas/>
}

view HistoryButtons() {
  <div class="row">
    <button
      class="ghost icon"
      aria-label="Undo"
      disabled={not workbench.history.can_undo()}
      on.click={workbench.go_back()}
    >
      <Icon name={icons.undo_2}/>
    </button>
    <button
      class="ghost icon"
      aria-label="Redo"
      disabled={not workbench.history.can_redo()}
      on.click={workbench.go_forward()}
    >
      <Icon name={icons.redo_2}/>
    </button>
  </div>
}
