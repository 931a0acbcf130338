// The approved plans that a player has found. It keeps only one of any twins.
import json { Json }
import ./classic { Classic, with_classics }
import ./perfect { Perfect }
import ./survey { Signature }

// Only each plan's code is saved, oldest first. `packed` has the puzzles that were finished.
pub data Album { codes: List<Text> = [], packed: List<Signature> = [] }
Album is Json

// The player's own gardens.
pub fn Album.gardens(self) -> List<Perfect> {
  // A code's garden is shown if it's approved, and nothing else is.
  claim every garden: Perfect { result.has(garden) == @keeps(garden) }

  @codes.filter_map(code => Perfect.read(code))
}

pub spec fn Album.keeps(self, garden: Perfect) -> Bool {
  any code in @codes { Perfect.read(code) == garden }
}

// Every garden in the album, including the classics.
pub fn Album.signatures(self) -> List<Signature> {
  claim every garden in @gardens() { result.has(garden.solved.signature()) }
  claim every signature in result {
    (any garden in @gardens() { garden.solved.signature() == signature })
      or any classic in Classic.all { Perfect.read(classic.code)?.solved.signature() == signature }
  }

  with_classics(@gardens()).map(garden => garden.solved.signature())
}

// Returns false if the album has a twin of that garden already.
pub fn Album.add(edit self, garden: Perfect) -> Bool {
  claim result == not (old @signatures()).has(garden.solved.signature())
  claim @codes == if result { old @codes + [garden.code()] } else { old @codes }
  claim @packed == old @packed

  // What's saved will show this very garden.
  claim if Perfect.read(garden.code()) returns _ {
    if result { @keeps(garden) }
  }

  // No plan is ever pushed out by a new one.
  claim every other: Perfect {
    if (old self).keeps(other) { @keeps(other) }
  }

  if with_classics(@gardens()).any(other => other.is_twin_of(garden)) { return false }
  @codes.push(garden.code())
  true
}

pub fn Album.remove(edit self, garden: Perfect) {
  // That garden goes, and every other stays.
  claim every other: Perfect {
    @keeps(other) == ((old self).keeps(other) and other != garden)
  }

  claim @codes == (old @codes).filter(code => Perfect.read(code) != garden)
  claim @packed == old @packed

  @codes.retain(code => Perfect.read(code) != garden)
}

// Undoes a garden's removal. Returns true if another with its walls and squares had to make way.
pub fn Album.put_back(edit self, garden: Perfect) -> Bool {
  // The album shows this very plan again, whatever has gone in meanwhile.
  claim if Perfect.read(garden.code()) returns _ { @keeps(garden) }

  // It's the only one with those walls and squares, and every other garden is as it was.
  claim every other: Perfect {
    if other != garden {
      @keeps(other) == ((old self).keeps(other) and not is_rival(other, garden))
    }
  }

  claim result == any other: Perfect { (old self).keeps(other) and is_rival(other, garden) }
  claim @packed == old @packed

  has_rival = @codes.any(code => spells_twin(code, garden) and Perfect.read(code) != garden)
  place = @codes.find_where(code => spells_twin(code, garden)) else @codes.size
  later = @codes[place..].filter(code => not spells_twin(code, garden))
  @codes = @codes[..place] + [garden.code()] + later

  // No code is new but the garden's own.
  prove every code in @codes { code == garden.code() or (old @codes).has(code) }
  has_rival
}

fn spells_twin(code: Str, garden: Perfect) -> Bool {
  Perfect.read(code) is some(other) and other.is_twin_of(garden)
}

// Whether they're different plans, of which an album keeps only one.
spec fn is_rival(other: Perfect, garden: Perfect) -> Bool {
  other != garden and other.solved.signature() == garden.solved.signature()
}

pub fn Album.mark_packed(edit self, garden: Perfect) {
  claim @codes == old @codes
  claim every signature: Signature {
    @packed.has(signature)
      == ((old @packed).has(signature) or signature == garden.solved.signature())
  }

  if not @has_packed(garden) { @packed.push(garden.solved.signature()) }
}

pub fn Album.has_packed(self, garden: Perfect) -> Bool { @packed.has(garden.solved.signature()) }
