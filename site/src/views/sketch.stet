// The rough plan, in which every plot has room to be worked on whatever its true size.
import ../rules/edits { Junction, Stretch }
import ../rules/gardeners
import ../rules/minutes
import ../rules/plan { Owner, Plan, Plot }
import ../rules/survey { Survey }
import ../rules/verdict { judge }

pub const sketch_id = "sketch"

// The `named` gardeners are those whom a commission's wish is about.
pub view Sketch(
  solved: Survey,
  chosen: Owner?,
  advised: Junction?,
  named: [Owner] = [],
  on.choose: Owner,
  on.flip: Junction,
) {
  live plan = solved.plan
  live verdict = judge(solved.squares)

  <div class="paper">
    <div
      id={sketch_id}
      class="sketch"
      tabindex="-1"
      style.--columns={@plan.columns}
      style.--rows={@plan.rows}
    >
      for i, plot in @plan.plots {
        <RoughPlot
          plan={@plan}
          plot={plot}
          side={solved.squares[i].side}
          aria-pressed={chosen == plot.owner}
          class.offender={@verdict.names(plot.owner)}
          class.named={named.has(plot.owner)}
          aria-description={if named.has(plot.owner) { "Named in the wish" }}
          on.click={on.choose(plot.owner)}
        />
      }
      for junction in edits.junctions(@plan).sorted_by(identity) key identity(junction) {
        <Post
          plan={@plan}
          junction={junction}
          is_advised={advised == junction}
          on.flip={on.flip(junction)}
        />
      }
    </div>
  </div>
}

view RoughPlot(plan: Plan, plot: Plot, side: Int, ...button) {
  is_narrow = across(plan, plot.right - plot.left) < 10.0
  name = if is_narrow { gardeners.initial(plot.owner) } else { gardeners.name(plot.owner) }
  number = side.with_commas()

  <button
    class="plain rough"
    class.long={plot.right - plot.left > 1}
    aria-label="{gardeners.name(plot.owner)}’s plot, with sides of {number}"
    style.left="{across(plan, plot.left)}%"
    style.top="{down(plan, plot.top)}%"
    style.width="{across(plan, plot.right - plot.left)}%"
    style.height="{down(plan, plot.bottom - plot.top)}%"
    style.--crop={gardeners.crop(plot.owner).color}
    style.--letters={name.size}
    style.--digits={number.size}
    ...
  >
    <span>{name}</span>
    <b>{number}</b>
  </button>
}

// A junction's button, and a picture of its flip that shows while it's pointed at.
view Post(plan: Plan, junction: Junction, is_advised: Bool, on.flip) {
  (before, after) = junction.swing()

  <button
    class="plain post"
    class.advised={is_advised}
    aria-label="Flip the junction {minutes.junction_name(junction)}"
    aria-description={if is_advised { "The gold post" }}
    style.left="{across(plan, junction.x)}%"
    style.top="{down(plan, junction.y)}%"
    on.click={on.flip()}
  ></button>
  <svg class="swing" aria-hidden="true">
    <Fence class="before" plan={plan} stretch={before}/>
    <Fence class="after" plan={plan} stretch={after}/>
  </svg>
}

view Fence(plan: Plan, stretch: Stretch, ...line) {
  <line
    x1="{across(plan, stretch.x1) / 2.0}%"
    y1="{down(plan, stretch.y1) / 2.0}%"
    x2="{across(plan, stretch.x2) / 2.0}%"
    y2="{down(plan, stretch.y2) / 2.0}%"
    ...
  />
}

fn across(plan: Plan, columns: Int) -> F64 { F64(columns) * 100.0 / F64(plan.columns) }

fn down(plan: Plan, rows: Int) -> F64 { F64(rows) * 100.0 / F64(plan.rows) }

// A flipped junction is still between the same two gardeners, so its button moves with it and keeps
// the focus. Two plots that make a rectangle have a junction at each end of their fence.
fn identity(junction: Junction) -> (Owner, Owner, Bool) {
  (first, second) = (junction.first, junction.second)
  is_second_end = if junction.run == :upright {
    first.top == second.top and not junction.is_at_start()
  } else {
    first.left == second.left and not junction.is_at_start()
  }

  (min(first.owner, second.owner), max(first.owner, second.owner), is_second_end)
}
