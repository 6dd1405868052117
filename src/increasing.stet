// Finds the most items that two orders agree on.

// Returns the positions of a longest subsequence whose values increase.
pub fn longest_increasing(values: [Int]) -> List<Int> {
  claim every at in result { 0 <= at < values.size }
  claim every j in 0..result.size {
    every i in 0..j {
      result[i] < result[j] and values[result[i]] < values[result[j]]
    }
  }

  // `ends[n]` is the position of the lowest value that ends a subsequence of n + 1 items, and
  // `previous[at]` is the position before `at` in the subsequence that ends there.
  var ends = List<Int>(), previous = List<Int?>()
  for at, value in values {
    invariant previous.size == at and every end in ends { 0 <= end < at }
    invariant every i in 0..at {
      if previous[i] is some(p) { 0 <= p < i and values[p] < values[i] }
    }

    length = ends.partition_point(end => values[end] < value)
    previous.push(if length == 0 { none } else { ends[length - 1] })
    if length == ends.size { ends.push(at) } else { ends[length] = at }
  }

  var positions = List<Int>(), next = ends.last()
  while next is some(at) {
    invariant if next is some(n) {
      0 <= n < values.size and every p in positions { n < p and values[n] < values[p] }
    }

    invariant every j in 0..positions.size {
      every i in 0..j {
        positions[j] < positions[i] and values[positions[j]] < values[positions[i]]
      }
    }

    positions.push(at)
    next = previous[at]
  }

  positions.reversed()
}

type Value = Int where 0 <= it < 12

test "it increases, and is as long as a plain search finds" (drawn: List<Value>) {
  values = drawn.map(value => Int(value))
  var lengths = List<Int>()
  for at, value in values {
    shorter = List.filled_by(at, i => if values[i] < value { lengths[i] } else { 0 })
    lengths.push((shorter.max() else 0) + 1)
  }

  positions = longest_increasing(values)
  expect positions.size == (lengths.max() else 0)
  for i in 1..positions.size {
    expect positions[i - 1] < positions[i] and values[positions[i - 1]] < values[positions[i]]
  }
}
