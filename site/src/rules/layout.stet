// Fits a garden into a picture. These numbers are only for drawing, and no rule depends on them.
import ./plan { Owner }
import ./square { Square }

pub data Box { x: F64, y: F64, width: F64, height: F64 }

// A plot as it's drawn.
pub data Patch { key owner: Owner, box: Box }

// A garden as it's drawn, inside its walls.
pub data Layout { walls: Box, patches: List<Patch> }

pub fn Box.right(self) -> F64 { @x + @width }

pub fn Box.bottom(self) -> F64 { @y + @height }

pub fn Box.middle(self) -> (F64, F64) { (@x + @width / 2.0, @y + @height / 2.0) }

// Draws a garden as large as it can be in the middle of the frame.
pub fn fitted(width: Int, height: Int, squares: [Square], frame: Box) -> Layout {
  scale = min(frame.width / F64(width), frame.height / F64(height))
  (across, down) = (F64(width) * scale, F64(height) * scale)
  (x, y) = (frame.x + (frame.width - across) / 2.0, frame.y + (frame.height - down) / 2.0)
  patches = squares.map(square => {
    side = F64(square.side) * scale
    box = Box {
      x: x + F64(square.x) * scale,
      y: y + F64(square.y) * scale,
      width: side,
      height: side,
    }

    Patch { owner: square.owner, box }
  })

  Layout { walls: Box { x, y, width: across, height: down }, patches }
}

test "a wide garden fills the frame's width, and is centered down it" {
  frame = Box { x: 10.0, y: 10.0, width: 100.0, height: 100.0 }
  layout = fitted(2, 1, [Square { owner: 1, x: 1, y: 0, side: 1 }], frame)
  expect layout.walls == Box { x: 10.0, y: 35.0, width: 100.0, height: 50.0 }
  expect layout.patches[0].box == Box { x: 60.0, y: 35.0, width: 50.0, height: 50.0 }
}
