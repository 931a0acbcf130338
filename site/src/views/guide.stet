// The notes under the planner, for whoever wants to know more.
import widgets/shortcuts
import ./tools

pub view Guide() {
  <div class="guide">
    <section>
      <h2>"Keeping the peace"</h2>
      <p>
        "Flipping a junction swings the fence that ends there through a quarter turn, which changes "
        "who borders whom. Two plots that share a whole side will always tie, so look for pinwheels. "
        "It takes at least nine plots, and it gets easier with a dozen."
      </p>
    </section>
    <section>
      <h2>"Where the numbers come from"</h2>
      <p>
        "The sketch’s proportions count for nothing. Think of each level fence as a wire, and each "
        "plot as a resistor between two of them. The current through a plot is then its side. Four "
        "Cambridge students published that in 1940, and this page solves it in whole numbers."
      </p>
    </section>
    <section class="wide-only">
      <h2>"Keys"</h2>
      <shortcuts.Sheet commands={tools.commands}/>
    </section>
  </div>
}
