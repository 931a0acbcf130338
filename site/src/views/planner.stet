// The screen on which a plan is made.
import widgets/shortcuts
import ./frame { Frame }
import ./garden { Garden }
import ./ruling { Areas, Ruling }
import ./sketch { Sketch }
import ./tools { PlanTools, PlotTools }

pub view Planner() at "/" in Frame {
  var listener = shortcuts.Listener()

  <div
    class="screen"
    on.keydown={if @listener.press(event, tools.commands) is some(tool) { tools.use(tool) }}
  >
    <title>"Every Plot a Square"</title>
    <p class="lede">
      "The committee insists that every plot be square, and "
      <strong>"no two the same size"</strong> ". "
      "Click a round post to flip its junction, or pick a plot and split it."
    </p>
    <div class="boards">
      <section class="board" aria-label="Your sketch">
        <header><h2>"Your sketch"</h2><PlanTools/></header>
        <Sketch/>
        <PlotTools/>
      </section>
      <section class="board lawn" aria-label="The garden">
        <header><h2>"The garden"</h2><small>"Solved exactly from your sketch"</small></header>
        <Garden/>
        <Ruling/>
      </section>
    </div>
    <Areas/>
  </div>
}
