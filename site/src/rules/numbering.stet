// Numbers positions by their order. It proves that no number is skipped, and that numbering them
// again changes nothing.

// Sorts the positions, and drops any that are repeated.
pub fn in_order(positions: [Int]) -> List<Int> {
  claim is_order_of(result, positions)

  var distinct = List<Int>()
  sorted = positions.sorted()
  for at, position in sorted {
    invariant distinct.last() == sorted[..at].last()
    invariant every earlier in sorted[..at] { distinct.has(earlier) }

    if distinct.last() != position { distinct.push(position) }
  }

  distinct
}

pub fn number_of(position: Int, ordered: [Int]) -> Int {
  claim if is_rising(ordered) and ordered.has(position) { ordered.get(result) == position }

  ordered.partition_point(other => other < position)
}

// The fences have every number from 0 to `last`, and no other.
pub spec fn are_numbered(fences: [Int], last: Int) -> Bool {
  (every fence in fences { 0 <= fence <= last }) and every number in 0..=last { fences.has(number) }
}

pub spec fn is_rising(positions: [Int]) -> Bool {
  every j in 0..positions.size {
    every i in 0..j { positions[i] < positions[j] }
  }
}

// `ordered` has each of the positions once, from least to greatest.
pub spec fn is_order_of(ordered: [Int], positions: [Int]) -> Bool {
  opaque

  is_rising(ordered)
    and (every position in positions { ordered.has(position) })
    and every position in ordered { positions.has(position) }
}

// Each of `numbers` says where one of the positions comes in their order.
pub proof fn by_order(numbers: [Int], positions: [Int], ordered: [Int]) {
  require is_order_of(ordered, positions) and numbers.size == positions.size > 0
  require every i, number in numbers { ordered.get(number) == positions[i] }
  claim are_numbered(numbers, ordered.size - 1)
  claim every last: Int {
    if are_numbered(positions, last) { numbers == positions and last == ordered.size - 1 }
  }

  prove every last: Int {
    if are_numbered(positions, last) { numbers == positions and last == ordered.size - 1 }
  } by {
    counts_up(ordered, positions, last)
  }
}

proof fn counts_up(ordered: [Int], fences: [Int], last: Int) {
  require last >= 0 and are_numbered(fences, last) and is_order_of(ordered, fences)
  claim ordered.size == last + 1 and every i, number in ordered { number == i }

  // Each number is somewhere, and can't be anywhere but just after the one before it.
  prove every number in 0..=last { number < ordered.size and ordered[number] == number }
}
