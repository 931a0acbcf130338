// What a commission can ask of a garden. Only an approved garden can meet a wish, and it's judged
// as it's solved, since fences may have slid past each other since the sketch.
import ./perfect { Perfect }
import ./plan { Owner }
import ./square { Square }
import ./tiling

pub type Wish =
  | approval
  | walls(one: Int, other: Int)
  | largest(Owner)
  | apart(one: Owner, other: Owner)

pub fn Wish.is_met_by(self, garden: Perfect) -> Bool {
  claim result == match self {
    :approval => true
    :walls(one, other) => is_permutation([garden.solved.width, garden.solved.height], [one, other])
    :largest(owner) => any own in garden.solved.squares {
      own.owner == owner
        and every rival in garden.solved.squares { rival.owner == owner or rival.side < own.side }
    }
    :apart(one, other) => every a in garden.solved.squares {
      every b in garden.solved.squares {
        if a.owner == one and b.owner == other and a != b { not are_neighbors(a, b) }
      }
    }
  }

  solved = garden.solved
  match self {
    :approval => true
    :walls(one, other) =>
      (solved.width, solved.height) == (one, other) or (solved.width, solved.height) == (other, one)
    :largest(owner) => largest_plot(garden).owner == owner
    :apart(one, other) => fence_length(garden, one, other) == 0
  }
}

// The gardeners whom the wish names.
pub fn Wish.named(self) -> List<Owner> {
  match self {
    :approval | :walls(_, _) => []
    :largest(owner) => [owner]
    :apart(one, other) => [one, other]
  }
}

pub fn largest_plot(garden: Perfect) -> Square {
  garden.solved.squares.max_by(square => square.side) else panic("a garden has plots")
}

// The length of the fence between two plots, which is 0 if they're apart or only meet at a corner.
pub fn fence_length(garden: Perfect, one: Owner, other: Owner) -> Int {
  claim result >= 0
  claim every a in garden.solved.squares {
    every b in garden.solved.squares {
      if a.owner == one and b.owner == other { (result > 0) == (a != b and are_neighbors(a, b)) }
    }
  }

  solved = garden.solved
  (i, j) = (position_of(solved.squares, one), position_of(solved.squares, other))
  prove if i != j { solved.squares[i].is_clear_of(solved.squares[j]) } by {
    tiling.tiles_are_clear(solved.squares, solved.width, solved.height, i, j)
  }

  shared_fence(solved.squares[i], solved.squares[j])
}

fn position_of(squares: [Square], owner: Owner) -> Int {
  squares.find_where(square => square.owner == owner) else panic("that gardener has no plot")
}

fn shared_fence(a: Square, b: Square) -> Int {
  claim if a.side > 0 and b.side > 0 and a.is_clear_of(b) { (result > 0) == are_neighbors(a, b) }
  claim result >= 0

  across = min(a.x + a.side, b.x + b.side) - max(a.x, b.x)
  down = min(a.y + a.side, b.y + b.side) - max(a.y, b.y)

  // If they're neighbors, this is one of the units of `a` that border on `b`.
  spec (x, y) = (min(max(a.x, b.x), a.x + a.side - 1), min(max(a.y, b.y), a.y + a.side - 1))
  prove if a.side > 0 and b.side > 0 and min(across, down) == 0 and max(across, down) > 0 {
    a.covers(x, y) and borders(b, x, y)
  }

  if min(across, down) == 0 { max(across, down) } else { 0 }
}

spec fn are_neighbors(a: Square, b: Square) -> Bool {
  any x in a.x..a.x + a.side {
    any y in a.y..a.y + a.side { borders(b, x, y) }
  }
}

// Whether one step across or down leads from the unit of ground at (x, y) into the plot.
spec fn borders(plot: Square, x: Int, y: Int) -> Bool {
  plot.covers(x + 1, y) or plot.covers(x - 1, y) or plot.covers(x, y + 1) or plot.covers(x, y - 1)
}
