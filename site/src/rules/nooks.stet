// Finds the places where a held piece can go, which the page marks with gold dots.
import ./packing { Packing }
import ./square { Square }

// The places where a piece sits snugly in a corner, in reading order. Any packing can be built from
// these alone, by working from the top left.
pub fn nooks(packing: Packing, index: Int) -> List<Square> {
  piece = packing.pieces[index].square
  others = packing.placed().filter(square => square.owner != piece.owner)
  xs = stops(packing.width, piece.side, others.map(other => (other.x, other.side)))
  ys = stops(packing.height, piece.side, others.map(other => (other.y, other.side)))
  ys
    .flat_map(y => xs.map(x => Square { ..piece, x, y }))
    .filter(square => is_snug(packing, index, square))
}

// The nook that someone means by pointing at (x, y), or none if there isn't one near.
pub fn nook_near(packing: Packing, nooks: [Square], x: F64, y: F64) -> Square? {
  reach = F64(max(packing.width, packing.height)) / 6.0
  near = nooks.filter(nook => distance(nook, x, y) <= F64(nook.side) * 0.75 + reach)
  near.min_by(nook => (distance(nook, x, y) * 100.0).to_int() else Int.max_value())
}

// The nooks that are no further than `spread` from this one, which is among them.
pub fn close_to(nooks: [Square], nook: Square, spread: F64) -> List<Square> {
  nooks.filter(other => F64(other.x - nook.x).hypot(F64(other.y - nook.y)) <= spread)
}

// Along one wall, the positions at which a piece would touch an end or another piece.
fn stops(length: Int, side: Int, others: [(Int, Int)]) -> List<Int> {
  var found = Set.of([0, length - side])
  for (start, size) in others {
    found.add(start - side)
    found.add(start + size)
  }

  found.keys().sorted()
}

// A snug piece has room, but something stops it sliding one way across and one way down.
fn is_snug(packing: Packing, index: Int, square: Square) -> Bool {
  packing.has_room(index, square)
    and [-1, 1].any(step => not packing.has_room(index, Square { ..square, x: square.x + step }))
    and [-1, 1].any(step => not packing.has_room(index, Square { ..square, y: square.y + step }))
}

// How far the point is from the square's middle.
fn distance(square: Square, x: F64, y: F64) -> F64 {
  half = F64(square.side) / 2.0
  (F64(square.x) + half - x).hypot(F64(square.y) + half - y)
}
