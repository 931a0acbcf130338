// Gardens with the same width, height and sides share one half-done puzzle, however their squares
// are arranged and whoever has which plot.
import ./packing { Packing }
import ./perfect { Perfect }
import ./square { Square }

// What a puzzle is saved under.
pub fn puzzle_name(garden: Perfect) -> Text {
  sides = garden.solved.signature().sides.map(side => "{side}")
  "{garden.solved.width}x{garden.solved.height} {sides.join(",")}"
}

// A saved piece is known by its side, since it may be someone else's in this garden. It's put down
// by the usual rules, so one that doesn't fit is left in the tray.
pub fn resumed(garden: Perfect, saved: [Square]) -> Packing {
  var packing = Packing(garden)
  for square in saved {
    index = packing.pieces.find_where(piece => piece.square.side == square.side) else continue
    _ = packing.place(index, square.x, square.y)
  }

  packing
}
