// Solves linear equations in whole numbers, so that nothing is ever rounded.

// Each unknown is its numerator over the one denominator.
pub data Solution { numerators: List<Int>, denominator: Int }

// Each row has an equation's coefficients and then its right-hand side. This is Bareiss's
// elimination, in which every division is exact and every entry is a minor of the original. It
// never swaps rows, so the leading minors mustn't be zero, and a garden's never are.
pub fn solve(take rows: List<List<Int>>) -> Solution {
  claim result.numerators.size == (old rows).size

  count = rows.size
  var last_pivot = 1
  for step in 0..count {
    pivot = rows[step][step]
    for row in 0..count {
      if row == step { continue }
      factor = rows[row][step]
      for column in step + 1..=count {
        rows[row][column] = (rows[row][column] * pivot - rows[step][column] * factor) / last_pivot
      }
    }

    last_pivot = pivot
  }

  Solution { numerators: rows.map(row => row[count]), denominator: last_pivot }
}

// The greatest whole number that divides them all, or 0 if they're all 0.
pub fn common_factor(numbers: [Int]) -> Int {
  claim every divisor: Int {
    if divisor > 0 and (every number in numbers { number % divisor == 0 }) { result % divisor == 0 }
  }

  var factor = 0
  for number in numbers { factor = factor.gcd(number) }
  factor
}

// 2x + y = 4 and x + 3y = 5, so x is 7/5 and y is 6/5.
expect solve([[2, 1, 4], [1, 3, 5]]) == Solution { numerators: [7, 6], denominator: 5 }

expect solve([[2, -1, 0, 0], [-1, 2, -1, 0], [0, -1, 2, 1]])
  == Solution { numerators: [1, 2, 3], denominator: 4 }

expect common_factor([0, 12, -18, 30]) == 6
