// The committee's rule: no plot may vanish, and no two may be the same size.
import ./numbering { in_order }
import ./plan { Owner }
import ./square { Square }

// A garden that's still in one piece hasn't been shared out, so there's nothing to approve yet.
pub type Outcome = undivided | refused | approved

pub data Verdict { outcome: Outcome, vanished: List<Square>, tied: List<Square> }

pub fn judge(squares: [Square]) -> Verdict {
  claim (result.outcome == :approved) == (squares.size > 1 and is_perfect(squares))
  claim (result.outcome == :refused) == not is_perfect(squares)

  // Every offender is named, and nobody else is.
  claim every square: Square {
    result.vanished.has(square) == (squares.has(square) and square.side == 0)
  }

  claim every i, square in squares {
    result.tied.has(square) == (square.side != 0 and is_tied(squares, i))
  }

  claim every square in result.tied { squares.has(square) }
  claim every square in result.tied {
    result.tied.count(other => other.side == square.side)
      == squares.count(other => other.side == square.side)
      >= 2
  }

  // Nobody is turned away without being told whose plot is at fault.
  claim if result.outcome == :refused { result.vanished.size + result.tied.size > 0 }

  vanished = squares.filter(square => square.side == 0)
  tied = squares.filter(square => square.side != 0 and is_shared(squares, square.side))
  outcome: Outcome = if not (vanished.is_empty() and tied.is_empty()) {
    :refused
  } else if squares.size > 1 {
    :approved
  } else {
    :undivided
  }

  Verdict { outcome, vanished, tied }
}

// Whether this gardener is one of the offenders.
pub fn Verdict.names(self, owner: Owner) -> Bool {
  claim result == any square in @vanished + @tied { square.owner == owner }

  @vanished.any(square => square.owner == owner) or @tied.any(square => square.owner == owner)
}

// The tied plots in groups of one size, with the largest first.
pub fn Verdict.ties(self) -> List<List<Square>> {
  // Each group has all the tied plots of its size, and nothing else.
  claim every group in result {
    group.size > 0 and group == @tied.filter(square => square.side == group[0].side)
  }

  claim every square in @tied {
    any group in result { group.has(square) }
  }

  claim every j in 0..result.size {
    every i in 0..j { result[i][0].side > result[j][0].side }
  }

  sides = in_order(@tied.map(square => square.side)).reversed()
  sides.map(side => @tied.filter(square => square.side == side))
}

// A gardener is blamed exactly when their own plot is at fault.
pub proof fn blames_fairly(squares: [Square], i: Int) {
  require squares.all_distinct(square => square.owner) and 0 <= i < squares.size
  claim judge(squares).names(squares[i].owner) == (squares[i].side == 0 or is_tied(squares, i))
}

// Nobody is said to tie with nobody.
pub proof fn ties_are_shared(squares: [Square]) {
  claim every group in judge(squares).ties() { group.size >= 2 }

  verdict = judge(squares)
  prove every group in verdict.ties() { group.size >= 2 } by { prove verdict.tied.has(group[0]) }
}

// Whether two or more of the squares have this side.
fn is_shared(squares: [Square], side: Int) -> Bool {
  claim every i, square in squares {
    if square.side == side { result == is_tied(squares, i) }
  }

  squares.find_where(square => square.side == side)
    != squares.find_last_where(square => square.side == side)
}

pub spec fn is_tied(squares: [Square], i: Int) -> Bool {
  require 0 <= i < squares.size

  any j, other in squares { j != i and other.side == squares[i].side }
}

pub spec fn is_perfect(squares: [Square]) -> Bool {
  every i, square in squares { square.side != 0 and not is_tied(squares, i) }
}
