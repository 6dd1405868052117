// Finds the most items that two orders agree on.

pub spec fn is_increasing(values: [Int], positions: [Int]) -> Bool {
  (every at in positions { 0 <= at < values.size }) and every j in 0..positions.size {
    every i in 0..j {
      positions[i] < positions[j] and values[positions[i]] < values[positions[j]]
    }
  }
}

// The positions already have `at`, or have one whose value is out of order with its value.
pub spec fn cannot_add(values: [Int], positions: [Int], at: Int) -> Bool {
  any other in positions {
    (other <= at and values[other] >= values[at]) or (other >= at and values[other] <= values[at])
  }
}

// Returns the positions of a longest subsequence whose values increase.
pub fn longest_increasing(values: [Int]) -> List<Int> {
  claim is_increasing(values, result)
  claim every other: List<Int> {
    if is_increasing(values, other) { other.size <= result.size }
  }

  claim every at in 0..values.size { cannot_add(values, result, at) }

  // `ends[n]` is the position of the lowest value that ends a subsequence of n + 1 items, and
  // `previous[at]` is the position before `at` in the subsequence that ends there.
  var ends = List<Int>(), previous = List<Int?>()
  spec var depths = List<Int>()  // how many items come before each one in its subsequence
  for at, value in values {
    invariant previous.size == at and every end in ends { 0 <= end < at }
    invariant every i in 0..at {
      if previous[i] is some(p) { 0 <= p < i and values[p] < values[i] }
    }

    invariant depths.size == at and rise_together(values, depths)
    invariant every j in 0..ends.size {
      every i in 0..j { values[ends[i]] < values[ends[j]] }
    }

    invariant every n in 0..ends.size { depths[ends[n]] == n }
    invariant every i in 0..at {
      0 <= depths[i] < ends.size and values[ends[depths[i]]] <= values[i]
    }

    invariant every i in 0..at {
      depths[i] == if previous[i] is some(p) { depths[p] + 1 } else { 0 }
    }

    length = ends.partition_point(end => values[end] < value)
    spec depths += [length]
    previous.push(if length == 0 { none } else { ends[length - 1] })
    if length == ends.size { ends.push(at) } else { ends[length] = at }
  }

  var positions = List<Int>(), next = ends.last()
  while next is some(at) {
    invariant if next is some(n) {
      0 <= n < values.size and every p in positions { n < p and values[n] < values[p] }
    }

    invariant ends.size - positions.size == if next is some(n) { depths[n] + 1 } else { 0 }
    invariant every i, p in positions { 0 <= p < values.size and depths[p] == ends.size - 1 - i }
    invariant every j in 0..positions.size {
      every i in 0..j {
        positions[j] < positions[i] and values[positions[j]] < values[positions[i]]
      }
    }

    positions.push(at)
    next = previous[at]
  }

  proof one_at_each_depth_is_longest(values, depths, positions.reversed())
  positions.reversed()
}

// An item that could follow another is deeper than it.
spec fn rise_together(values: [Int], depths: [Int]) -> Bool {
  depths.size <= values.size and every j in 0..depths.size {
    every i in 0..j {
      if values[i] < values[j] { depths[i] < depths[j] }
    }
  }
}

proof fn one_at_each_depth_is_longest(values: [Int], depths: [Int], positions: [Int]) {
  require depths.size == values.size, rise_together(values, depths)
  require every depth in depths { 0 <= depth < positions.size }
  require every n, at in positions { 0 <= at < values.size and depths[at] == n }
  claim every other: List<Int> {
    if is_increasing(values, other) { other.size <= positions.size }
  } by {
    if other.size > 0 { subsequence_deepens(values, depths, other, other.size - 1) }
  }

  claim every at in 0..values.size { cannot_add(values, positions, at) } by {
    prove depths[positions[depths[at]]] == depths[at]
  }
}

proof fn subsequence_deepens(values: [Int], depths: [Int], positions: [Int], n: Int) {
  require depths.size == values.size,
    rise_together(values, depths),
    every depth in depths { depth >= 0 }
  require is_increasing(values, positions), 0 <= n < positions.size
  claim depths[positions[n]] >= n
  decreases n

  if n > 0 { subsequence_deepens(values, depths, positions, n - 1) }
}

type Value = Int where 0 <= it < 12

test "it increases, and is as long as a plain search finds" (drawn: List<Value>) {
  values = drawn.map(value => Int(value))
  var lengths = List<Int>()
  for at, value in values {
    shorter = List.filled_by(at, i => if values[i] < value { lengths[i] } else { 0 })
    lengths.push((shorter.max() else 0) + 1)
  }

  positions = longest_increasing(values)
  expect positions.size == (lengths.max() else 0)
  for i in 1..positions.size {
    expect positions[i - 1] < positions[i] and values[positions[i - 1]] < values[positions[i]]
  }
}
