// The approved plans that a player has found, and two famous ones that every album starts with.
import json { Json }
import ./arrangement { is_same_arrangement }
import ./hints { fewest_plots }
import ./perfect { Perfect }
import ./survey { Signature }

pub table Classic | story: Str | code: Str {
  brooks          | "Leonard Brooks cut this one into a jigsaw, and his mother fitted it together a different way." | "A0022B2043C4081D4173E7184F0216G1223H1336I3355J5374K5465L6486M3566"
  duijvestijn     | "The garden itself is square. Adrianus Duijvestijn found it by computer in 1978." | "A0034B3092C90c1D91b2Eb1c3F3264G6285H82b3I83a5Ja3c7K0419L1448M4456N5465O5576P75a7Q4678R77caS1829T287aU092a"
}

pub fn Classic.garden(self) -> Perfect {
  claim Perfect.read(@code) == result

  Perfect.read(@code) else panic("a classic garden wasn't approved")
}

// Only each plan's code is saved, oldest first. `packed` has the puzzles that were finished.
pub data Album { codes: List<Text> = [], packed: List<Signature> = [] }
Album is Json

// The player's own gardens.
pub fn Album.gardens(self) -> List<Perfect> {
  // A code's garden is shown if it's approved, and nothing else is.
  claim every garden: Perfect { result.has(garden) == @keeps(garden) }

  @codes.filter_map(code => Perfect.read(code))
}

pub spec fn Album.keeps(self, garden: Perfect) -> Bool {
  any code in @codes { Perfect.read(code) == garden }
}

// Every garden in the album, including the classics.
pub fn Album.signatures(self) -> List<Signature> {
  claim every garden in @gardens() { result.has(garden.solved.signature()) }
  claim every signature in result {
    (any garden in @gardens() { garden.solved.signature() == signature })
      or any classic in Classic.all { Perfect.read(classic.code)?.solved.signature() == signature }
  }

  (@gardens() + Classic.all.map(classic => classic.garden())).map(
    garden => garden.solved.signature()
  )
}

// Returns false if the album has that garden already, perhaps turned or mirrored.
pub fn Album.add(edit self, garden: Perfect) -> Bool {
  claim result == not (old @signatures()).has(garden.solved.signature())
  claim @codes == if result { old @codes + [garden.code()] } else { old @codes }
  claim @packed == old @packed

  // What's saved will show this very garden.
  claim if Perfect.read(garden.code()) returns _ {
    if result { @keeps(garden) }
  }

  // No plan is ever pushed out by a new one.
  claim (old @codes).is_prefix_of(@codes)
  claim every other: Perfect {
    if (old self).keeps(other) { @keeps(other) }
  }

  if @signatures().has(garden.solved.signature()) { return false }
  @codes.push(garden.code())
  true
}

// Whether an album has the garden's walls and squares, but only in another arrangement. It's given
// the album's own gardens, which are slow to solve again.
pub fn has_another_way(own: [Perfect], garden: Perfect) -> Bool {
  claim result
    == ((any twin: Perfect { is_twin(own, garden, twin) }) and every twin: Perfect {
      if is_twin(own, garden, twin) { not is_same_arrangement(garden.solved, twin.solved) }
    })

  // It's never said of a garden that the album shows, nor unless the album has those very sides.
  claim if is_shown(own, garden) { not result }
  claim if result {
    any other: Perfect {
      is_shown(own, other)
        and is_permutation(
          other.solved.squares.map(square => square.side),
          garden.solved.squares.map(square => square.side),
        )
    }
  }

  signature = garden.solved.signature()
  shown = own + Classic.all.map(classic => classic.garden())
  prove every other: Perfect { shown.has(other) == is_shown(own, other) }
  twins = shown.filter(other => other.solved.signature() == signature)
  prove every other: Perfect { twins.has(other) == is_twin(own, garden, other) }
  prove if not twins.is_empty() { is_twin(own, garden, twins[0]) }
  not twins.is_empty() and not twins.any(twin => is_same_arrangement(garden.solved, twin.solved))
}

spec fn is_shown(own: [Perfect], garden: Perfect) -> Bool {
  own.has(garden) or any classic in Classic.all { Perfect.read(classic.code) == garden }
}

spec fn is_twin(own: [Perfect], garden: Perfect, other: Perfect) -> Bool {
  is_shown(own, other) and other.solved.signature() == garden.solved.signature()
}

pub fn Album.remove(edit self, garden: Perfect) {
  // That garden goes, and every other stays.
  claim every other: Perfect {
    @keeps(other) == ((old self).keeps(other) and other != garden)
  }

  claim @codes == (old @codes).filter(code => Perfect.read(code) != garden)
  claim @packed == old @packed

  @codes.retain(code => Perfect.read(code) != garden)
}

// Undoes a garden's removal. Returns true if another with its walls and squares had to make way.
pub fn Album.put_back(edit self, garden: Perfect) -> Bool {
  // The album shows this very plan again, whatever has gone in meanwhile.
  claim if Perfect.read(garden.code()) returns _ { @keeps(garden) }

  // It's the only one with those walls and squares, and every other garden is as it was.
  claim every other: Perfect {
    if other != garden {
      @keeps(other) == ((old self).keeps(other) and not is_rival(other, garden))
    }
  }

  claim result == any other: Perfect { (old self).keeps(other) and is_rival(other, garden) }
  claim @packed == old @packed

  has_rival = @codes.any(code => has_squares_of(code, garden) and Perfect.read(code) != garden)
  place = @codes.find_where(code => has_squares_of(code, garden)) else @codes.size
  later = @codes[place..].filter(code => not has_squares_of(code, garden))
  @codes = @codes[..place] + [garden.code()] + later
  has_rival
}

fn has_squares_of(code: Str, garden: Perfect) -> Bool {
  Perfect.read(code)?.solved.signature() == garden.solved.signature()
}

// Whether they're different plans, of which an album keeps only one.
spec fn is_rival(other: Perfect, garden: Perfect) -> Bool {
  other != garden and other.solved.signature() == garden.solved.signature()
}

pub fn Album.mark_packed(edit self, garden: Perfect) {
  claim @codes == old @codes
  claim every signature: Signature {
    @packed.has(signature)
      == ((old @packed).has(signature) or signature == garden.solved.signature())
  }

  if not @has_packed(garden) { @packed.push(garden.solved.signature()) }
}

pub fn Album.has_packed(self, garden: Perfect) -> Bool { @packed.has(garden.solved.signature()) }

pub table Rosette | title: Str       | task: Str {
  peace           | "Peace at last"  | "Get a plan approved"
  thrift          | "Small holding"  | "Do it with only nine plots"
  pair            | "The pair"       | "Find both nine-plot gardens"
  crowd           | "Full house"     | "Please sixteen gardeners or more"
  shelf           | "Archivist"      | "Collect ten gardens"
  packer          | "Green fingers"  | "Finish a packing puzzle"
  master          | "Master planner" | "Win gold in all twelve commissions"
}

pub fn Album.rosettes(self, has_every_gold: Bool = false) -> List<Rosette> {
  gardens = @gardens()
  smallest = gardens.count(garden => garden.plots() == fewest_plots)
  Rosette.all.filter(rosette => match rosette {
    :peace => gardens.size >= 1
    :thrift => smallest >= 1
    :pair => smallest >= 2
    :crowd => gardens.any(garden => garden.plots() >= 16)
    :shelf => gardens.size >= 10
    :packer => not @packed.is_empty()
    :master => has_every_gold
  })
}
