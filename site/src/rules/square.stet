import json { Json }
import ./plan { Owner }

// A plot as it lies on the ground, with its top left corner at (x, y).
pub data Square { key owner: Owner, x: Int, y: Int, side: Int }
pub Square is Json

pub fn Square.is_inside(self, width: Int, height: Int) -> Bool {
  @side >= 0 and 0 <= @x <= width - @side and 0 <= @y <= height - @side
}

// Squares that only touch are clear of each other.
pub fn Square.is_clear_of(self, other: Square) -> Bool {
  @x + @side <= other.x
    or other.x + other.side <= @x
    or @y + @side <= other.y
    or other.y + other.side <= @y
}
