// The screen on which a plan is made.
import ./frame { Frame }
import ./garden { Garden }
import ./ruling { Areas, Ruling }

pub view Planner() at "/" in Frame {
  <title>"Every Plot a Square"</title>
  <p class="lede">
    "The committee has fallen out over everything. It now insists that every plot be a square, and "
    <strong>"no two the same size"</strong>"."
  </p>
  <div class="boards">
    <section class="board lawn" aria-label="The garden">
      <header><h2>"The garden"</h2><small>"Solved exactly from your sketch"</small></header>
      <Garden/>
      <Ruling/>
    </section>
  </div>
  <Areas/>
}
