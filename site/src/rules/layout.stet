// Fits a garden into a picture. These numbers are only for drawing, and no rule depends on them.
import ./plan { Owner, Plan }
import ./square { Square }

pub data Box { x: F64, y: F64, width: F64, height: F64 }

// A plot as it's drawn.
pub data Patch { key owner: Owner, box: Box }

// A garden as it's drawn, inside its walls.
pub data Layout { walls: Box, patches: List<Patch> }

pub fn Box.right(self) -> F64 { @x + @width }

pub fn Box.bottom(self) -> F64 { @y + @height }

pub fn Box.middle(self) -> (F64, F64) { (@x + @width / 2.0, @y + @height / 2.0) }

// Draws a square in a garden whose top left corner is the picture's.
pub fn scaled(square: Square, scale: F64) -> Patch {
  side = F64(square.side) * scale
  Patch {
    owner: square.owner,
    box: Box { x: F64(square.x) * scale, y: F64(square.y) * scale, width: side, height: side },
  }
}

// Draws a garden as large as it can be in the middle of the frame.
pub fn fitted(width: Int, height: Int, squares: [Square], frame: Box) -> Layout {
  scale = min(frame.width / F64(width), frame.height / F64(height))
  (across, down) = (F64(width) * scale, F64(height) * scale)
  (x, y) = (frame.x + (frame.width - across) / 2.0, frame.y + (frame.height - down) / 2.0)
  patches = squares.map(square => {
    box = scaled(square, scale).box
    Patch { owner: square.owner, box: Box { ..box, x: x + box.x, y: y + box.y } }
  })

  Layout { walls: Box { x, y, width: across, height: down }, patches }
}

// The plan with its fences evenly spaced, as they are in the sketch.
pub fn rough(plan: Plan, frame: Box) -> Layout {
  (across, down) = (frame.width / F64(plan.columns), frame.height / F64(plan.rows))
  patches = plan.plots.map(plot => {
    box = Box {
      x: frame.x + F64(plot.left) * across,
      y: frame.y + F64(plot.top) * down,
      width: F64(plot.right - plot.left) * across,
      height: F64(plot.bottom - plot.top) * down,
    }

    Patch { owner: plot.owner, box }
  })

  Layout { walls: frame, patches }
}

// The fences on their way from one layout to another, as `progress` goes from 0 to 1.
pub fn between(from: Layout, to: Layout, progress: F64) -> Layout {
  patches = to.patches.map(patch => {
    start = from.box_of(patch.owner) else origin(patch.box, from, to)
    Patch { owner: patch.owner, box: start.toward(patch.box, progress) }
  })

  Layout { walls: from.walls.toward(to.walls, progress), patches }
}

fn Layout.box_of(self, owner: Owner) -> Box? {
  @patches.first_where(patch => patch.owner == owner)?.box
}

// A plot that has been split off is level with the half that it came from, and opens out from that
// half's far fence. Any other new plot opens out from a point.
fn origin(box: Box, from: Layout, to: Layout) -> Box {
  for half in to.patches {
    was = from.box_of(half.owner) else continue
    if is_at(box, half.box.right(), half.box.y) and box.height == half.box.height {
      return Box { ..was, x: was.right(), width: 0.0 }
    }

    if is_at(box, half.box.x, half.box.bottom()) and box.width == half.box.width {
      return Box { ..was, y: was.bottom(), height: 0.0 }
    }
  }

  (x, y) = box.middle()
  Box { x, y, width: 0.0, height: 0.0 }
}

fn is_at(box: Box, x: F64, y: F64) -> Bool { (box.x - x).hypot(box.y - y) < 0.001 }

fn Box.toward(self, end: Box, progress: F64) -> Box {
  Box {
    x: mix(@x, end.x, progress),
    y: mix(@y, end.y, progress),
    width: mix(@width, end.width, progress),
    height: mix(@height, end.height, progress),
  }
}

fn mix(start: F64, end: F64, progress: F64) -> F64 { start * (1.0 - progress) + end * progress }
