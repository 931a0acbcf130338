// The garden that the plan makes, drawn to scale.
import ../rules/gardeners
import ../rules/layout { Box, Patch }
import ../rules/minutes
import ../rules/plan { Owner }
import ../rules/survey { Survey }
import ../rules/verdict { judge }
import ./crops { Bed }

const frame = Box { x: 18.0, y: 44.0, width: 500.0, height: 446.0 }
const slide_ms = 750.0

pub view Garden(solved: Survey, named: [Owner] = [], on.choose: Owner) {
  live verdict = judge(solved.squares)
  live goal = layout.fitted(solved.width, solved.height, solved.squares, frame)
  var shown = layout.rough(solved.plan, frame)
  live walls = @shown.walls

  // An edit in the middle of a slide sets off again from wherever the fences have got to.
  task slide_fences {
    restart on @goal

    from = copy @shown
    started = await Window.next_frame()
    var progress = if Window.matches_media("(prefers-reduced-motion: reduce)") { 1.0 } else { 0.0 }
    while progress < 1.0 {
      @shown = layout.between(from, @goal, eased(progress))
      progress = ((await Window.next_frame()) - started) / slide_ms
    }

    @shown = @goal
  }

  <svg
    class="garden"
    viewBox="0 0 560 500"
    role="img"
    aria-label="The garden, which is {minutes.garden_size(solved)}"
  >
    <rect class="walls" x={@walls.x} y={@walls.y} width={@walls.width} height={@walls.height}/>
    for patch in @shown.patches {
      square = solved.squares.first_where(found => found.owner == patch.owner) else continue
      <Bed patch={patch} side={square.side} role="presentation" on.click={on.choose(patch.owner)}/>
    }
    for patch in @shown.patches {
      if named.has(patch.owner) { <NamedMark patch={patch}/> }
    }
    for patch in @shown.patches {
      if @verdict.tied.any(square => square.owner == patch.owner) {
        <TieMark box={patch.box}/>
      }
    }
    for patch in @shown.patches {
      if @verdict.vanished.any(square => square.owner == patch.owner) {
        <VanishedMark patch={patch}/>
      }
    }
    <Tape x={@walls.x} y={@walls.y - 22.0} angle={0} length={@walls.width} reading={solved.width}/>
    <Tape
      x={@walls.right() + 22.0}
      y={@walls.y}
      angle={90}
      length={@walls.height}
      reading={solved.height}
    />
  </svg>
}

// The committee's red tape, round a plot that's the same size as another.
view TieMark(box: Box) {
  <g class="tie" transform="translate({box.x.to_fixed(2)} {box.y.to_fixed(2)})">
    <rect width={box.width} height={box.height}/>
    <rect class="stripes" width={box.width} height={box.height}/>
  </g>
}

// A ribbon in the plot of a gardener whom the wish names. It stays clear of any red tape, and goes
// round a plot that's too small to hold it.
view NamedMark(patch: Patch) {
  (x, y) = patch.box.middle()
  (width, height) = (ribbon_side(patch.box.width), ribbon_side(patch.box.height))

  <g
    class="named"
    data-owner={gardeners.name(patch.owner)}
    transform="translate({(x - width / 2.0).to_fixed(2)} {(y - height / 2.0).to_fixed(2)})"
  >
    <rect width={width} height={height} rx="6"/>
    <rect class="ribbon" width={width} height={height} rx="6"/>
  </g>
}

fn ribbon_side(plot_side: F64) -> F64 { max(plot_side - 14.0, 30.0) }

view VanishedMark(patch: Patch) {
  (x, y) = patch.box.middle()

  <g class="vanished" transform="translate({x.to_fixed(2)} {y.to_fixed(2)})">
    <circle r="12"/>
    <text y="5">{gardeners.initial(patch.owner)}</text>
  </g>
}

// A measurement along one wall.
view Tape(x: F64, y: F64, angle: Int, length: F64, reading: Int) {
  <g class="tape" transform="translate({x} {y}) rotate({angle})">
    <path d="M0-5v10M0 0H{length}m0-5v10"/>
    <text x={length / 2.0} y="-5">{reading.with_commas()}</text>
  </g>
}

// Starts and stops gently.
fn eased(progress: F64) -> F64 { progress * progress * (3.0 - 2.0 * progress) }
