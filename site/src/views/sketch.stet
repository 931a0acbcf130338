// The rough plan, in which every plot has room to be worked on whatever its true size.
import ../rules/edits { Junction, Stretch }
import ../rules/gardeners
import ../rules/plan { Owner, Plot }
import ../surveyor
import ../workbench

pub view Sketch() {
  <div class="paper">
    <div
      class="sketch"
      tabindex="-1"
      style.--columns={workbench.plan.columns}
      style.--rows={workbench.plan.rows}
    >
      for i, plot in workbench.plan.plots {
        <RoughPlot plot={plot} side={workbench.solved.squares[i].side}/>
      }
      for junction in workbench.junctions.sorted_by(identity) key identity(junction) {
        <Post junction={junction}/>
      }
    </div>
  </div>
}

view RoughPlot(plot: Plot, side: Int) {
  is_narrow = across(plot.right - plot.left) < 10.0
  name = if is_narrow { gardeners.initial(plot.owner) } else { gardeners.name(plot.owner) }
  number = side.with_commas()

  <button
    class="plain rough"
    aria-label="{gardeners.name(plot.owner)}’s plot, with sides of {number}"
    aria-pressed={workbench.chosen == plot.owner}
    on.click={workbench.choose(plot.owner)}
    class.offender={workbench.verdict.names(plot.owner)}
    style.left="{across(plot.left)}%"
    style.top="{down(plot.top)}%"
    style.width="{across(plot.right - plot.left)}%"
    style.height="{down(plot.bottom - plot.top)}%"
    style.--crop={gardeners.crop(plot.owner).color}
  >
    <span style.--letters={name.size}>{name}</span>
    <b style.--letters={number.size}>{number}</b>
  </button>
}

// A junction's button, and a picture of its flip that shows while it's pointed at.
view Post(junction: Junction) {
  (before, after) = junction.swing()
  is_advised = surveyor.advice is some(:flip(advised, _)) and advised == junction

  <button
    class="plain post"
    class.advised={is_advised}
    aria-label={label(junction)}
    aria-description={if is_advised { "The gold post" }}
    style.left="{across(junction.x)}%"
    style.top="{down(junction.y)}%"
    on.click={workbench.flip(junction)}
  ></button>
  <svg class="swing" aria-hidden="true">
    <Fence class="before" stretch={before}/>
    <Fence class="after" stretch={after}/>
  </svg>
}

view Fence(stretch: Stretch, ...line) {
  <line
    x1="{across(stretch.x1) / 2.0}%"
    y1="{down(stretch.y1) / 2.0}%"
    x2="{across(stretch.x2) / 2.0}%"
    y2="{down(stretch.y2) / 2.0}%"
    ...
  />
}

fn across(columns: Int) -> F64 { F64(columns) * 100.0 / F64(workbench.plan.columns) }

fn down(rows: Int) -> F64 { F64(rows) * 100.0 / F64(workbench.plan.rows) }

// A flipped junction is still between the same two gardeners, so its button moves with it and keeps
// the focus. Two plots that make a rectangle have a junction at each end of their fence.
fn identity(junction: Junction) -> (Owner, Owner, Bool) {
  (first, second) = (junction.first, junction.second)
  is_second_end = if junction.run == :upright {
    first.top == second.top and not junction.is_at_start()
  } else {
    first.left == second.left and not junction.is_at_start()
  }

  (min(first.owner, second.owner), max(first.owner, second.owner), is_second_end)
}

fn label(junction: Junction) -> Text {
  (first, second) = (gardeners.name(junction.first.owner), gardeners.name(junction.second.owner))
  "Flip the junction {place(junction.run, junction.is_at_start())} {first} and {second}"
}

table place(run: edits.Run, is_at_start: Bool) -> Str {
  :upright | true  => "above"
  :upright | false => "below"
  :level   | true  => "left of"
  :level   | false => "right of"
}
