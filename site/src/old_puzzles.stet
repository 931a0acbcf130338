// Browsers may still hold half-done puzzles that were saved under their address. Those are only
// read, and only until their garden's puzzle is next played.
import json
import page { Storage }
import ./rules/perfect { Perfect }
import ./rules/resuming { puzzle_name }
import ./rules/square { Square }

// The pieces that were left at this garden's own address, or else the most that were left at
// another address of its puzzle.
pub fn pieces(garden: Perfect) -> List<Square> {
  own = saved_at(garden.code())
  if not own.is_empty() { return own }

  var most = List<Square>()
  for key in Storage.keys(:local) {
    code = key.strip_prefix("puzzle ") else continue
    placed = saved_at(code)
    if placed.size > most.size and Perfect.read(code).map(puzzle_name) == puzzle_name(garden) {
      most = placed
    }
  }

  most
}

fn saved_at(code: Str) -> List<Square> {
  text = Storage.get(:local, "puzzle {code}") else return []
  json.try_decode<List<Square>>(text) else []
}
