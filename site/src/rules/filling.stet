// Looks for a way to finish a puzzle that leaves every placed piece where it is.
import ./packing { Packing }
import ./square { Square }

// The search gives up after trying this many pieces, so that the page keeps answering.
const max_tries = 20_000

type Filling { width: Int, height: Int, placed: List<Square>, tries_left: Int }

// Bare ground with something to its left and above it, where `room` is the largest side that fits.
// However the puzzle is finished, some piece has its top left corner there.
data Corner { x: Int, y: Int, room: Int }

// The first piece of a way to finish, or none if no way was found. The search that follows that
// piece is a part of this one, so once it has found a way it keeps finding it.
pub fn next_piece(packing: Packing, tries: Int = max_tries) -> Square? {
  loose = packing.pieces.filter(piece => not piece.is_placed).map(piece => piece.square)
  var filling = Filling {
    width: packing.width,
    height: packing.height,
    placed: packing.placed(),
    tries_left: tries,
  }

  filling.first_of(loose.sorted_by(square => -square.side))
}

// Fills the tightest corner first, since it has the fewest pieces to try.
fn Filling.first_of(edit self, loose: [Square]) -> Square? {
  corner = try @corners().min_by(it => (it.room, it.y, it.x))
  for piece in loose {
    if piece.side > corner.room { continue }
    if @tries_left == 0 { return none }
    @tries_left -= 1

    square = Square { ..piece, x: corner.x, y: corner.y }
    rest = loose.filter(other => other.owner != piece.owner)
    @placed.push(square)
    is_way = rest.is_empty() or @first_of(rest) is not none
    _ = @placed.pop()
    if is_way { return square }
  }

  none
}

fn Filling.corners(self) -> List<Corner> {
  // Each edge is where it stands, and where it starts and stops.
  rights = [(0, 0, @height)] + @placed.map(it => (it.x + it.side, it.y, it.y + it.side))
  bottoms = [(0, 0, @width)] + @placed.map(it => (it.y + it.side, it.x, it.x + it.side))

  var found = List<Corner>()
  for (x, top, bottom) in rights {
    for (y, left, right) in bottoms {
      if not (left <= x < right and top <= y < bottom) { continue }
      room = @room_at(x, y)
      if room > 0 { found.push(Corner { x, y, room }) }
    }
  }

  found
}

// It's 0 or less if the ground there isn't bare.
fn Filling.room_at(self, x: Int, y: Int) -> Int {
  var room = min(@width - x, @height - y)
  for other in @placed {
    if other.x + other.side > x and other.y + other.side > y {
      room = min(room, max(other.x - x, other.y - y))
    }
  }

  room
}
