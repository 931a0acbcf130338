// The committee's rule: no plot may vanish, and no two may be the same size.
import ./plan { Owner }
import ./square { Square }

// A garden that's still in one piece hasn't been shared out, so there's nothing to approve yet.
pub type Outcome = undivided | refused | approved

pub data Verdict { outcome: Outcome, vanished: List<Square>, tied: List<Square> }

pub fn judge(squares: [Square]) -> Verdict {
  claim (result.outcome == :approved) == (squares.size > 1 and is_perfect(squares))
  claim (result.outcome == :refused) == not is_perfect(squares)

  // Every offender is named, and nobody else is.
  claim every square: Square {
    result.vanished.has(square) == (squares.has(square) and square.side == 0)
  }

  claim every i, square in squares {
    result.tied.has(square) == (square.side != 0 and has_twin(squares, i))
  }

  claim every square in result.tied { squares.has(square) }

  // Nobody is turned away without being told whose plot is at fault.
  claim if result.outcome == :refused { result.vanished.size + result.tied.size > 0 }

  vanished = squares.filter(square => square.side == 0)
  tied = squares.filter(square => square.side != 0 and is_shared(squares, square.side))
  outcome: Outcome = if not (vanished.is_empty() and tied.is_empty()) {
    :refused
  } else if squares.size > 1 {
    :approved
  } else {
    :undivided
  }

  Verdict { outcome, vanished, tied }
}

// Whether this gardener is one of the offenders.
pub fn Verdict.names(self, owner: Owner) -> Bool {
  @vanished.any(square => square.owner == owner) or @tied.any(square => square.owner == owner)
}

// The tied plots in groups of one size, with the largest first.
pub fn Verdict.ties(self) -> List<List<Square>> {
  sides = Set.of(@tied.map(square => square.side).sorted().reversed())
  var groups = List<List<Square>>()
  for side in sides { groups.push(@tied.filter(square => square.side == side)) }
  groups
}

// Whether two or more of the squares have this side.
fn is_shared(squares: [Square], side: Int) -> Bool {
  claim every i, square in squares {
    if square.side == side { result == has_twin(squares, i) }
  }

  squares.find_where(square => square.side == side)
    != squares.find_last_where(square => square.side == side)
}

pub spec fn has_twin(squares: [Square], i: Int) -> Bool {
  require 0 <= i < squares.size

  any j, other in squares { j != i and other.side == squares[i].side }
}

pub spec fn is_perfect(squares: [Square]) -> Bool {
  every i, square in squares { square.side != 0 and not has_twin(squares, i) }
}
