// When the verdict says that the album has a garden's squares already, fitted together another way.
import ./arrangement { is_same_arrangement }
import ./classic { Classic, with_classics }
import ./perfect { Perfect }

// Whether an album has the garden's walls and squares, but only in another arrangement. It's given
// the album's own gardens, which are slow to solve again.
pub fn has_another_way(own: [Perfect], garden: Perfect) -> Bool {
  claim result
    == ((any twin: Perfect { is_shown_twin(own, garden, twin) }) and every twin: Perfect {
      if is_shown_twin(own, garden, twin) { not is_same_arrangement(garden.solved, twin.solved) }
    })

  // It's never said of a garden that the album shows, nor unless the album has those very sides.
  claim if is_shown(own, garden) { not result }
  claim if result {
    any other: Perfect {
      is_shown(own, other)
        and is_permutation(
          other.solved.squares.map(square => square.side),
          garden.solved.squares.map(square => square.side),
        )
    }
  }

  shown = with_classics(own)
  prove every other: Perfect { shown.has(other) == is_shown(own, other) }
  twins = shown.filter(other => other.is_twin_of(garden))
  prove every other: Perfect { twins.has(other) == is_shown_twin(own, garden, other) }
  prove if not twins.is_empty() { is_shown_twin(own, garden, twins[0]) }
  not twins.is_empty() and not twins.any(twin => is_same_arrangement(garden.solved, twin.solved))
}

spec fn is_shown(own: [Perfect], garden: Perfect) -> Bool {
  own.has(garden) or any classic in Classic.all { Perfect.read(classic.code) == garden }
}

spec fn is_shown_twin(own: [Perfect], garden: Perfect, other: Perfect) -> Bool {
  is_shown(own, other) and other.solved.signature() == garden.solved.signature()
}
