import json { Json }
import ./plan { Owner }

// A plot as it lies on the ground, with its top left corner at (x, y).
pub data Square { key owner: Owner, x: Int, y: Int, side: Int }
pub Square is Json

// Whether the square has the unit of ground whose top left corner is at (x, y).
pub spec fn Square.covers(self, x: Int, y: Int) -> Bool {
  @x <= x < @x + @side and @y <= y < @y + @side
}

pub fn Square.is_inside(self, width: Int, height: Int) -> Bool {
  // All of its ground is the garden's.
  claim if @side > 0 {
    result == every x: Int {
      every y: Int {
        if @covers(x, y) { 0 <= x < width and 0 <= y < height }
      }
    }
  }

  // If any of it sticks out, one of these units does.
  prove if @side > 0 { @covers(@x, @y) }
  prove if @side > 0 and @x + @side > width { @covers(max(@x, width), @y) }
  prove if @side > 0 and @y + @side > height { @covers(@x, max(@y, height)) }

  @side >= 0 and 0 <= @x <= width - @side and 0 <= @y <= height - @side
}

// Squares that only touch are clear of each other.
pub fn Square.is_clear_of(self, other: Square) -> Bool {
  // No ground belongs to both.
  claim if @side > 0 and other.side > 0 {
    result == every x: Int {
      every y: Int { not (@covers(x, y) and other.covers(x, y)) }
    }
  }

  is_clear = @x + @side <= other.x
    or other.x + other.side <= @x
    or @y + @side <= other.y
    or other.y + other.side <= @y

  // If they share any ground, they share this unit.
  spec (x, y) = (max(@x, other.x), max(@y, other.y))
  prove if @side > 0 and other.side > 0 and not is_clear { @covers(x, y) and other.covers(x, y) }
  is_clear
}
