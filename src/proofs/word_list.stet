part of word_list

proof fn distinct_items_occur_once(items: [Int], item: Int) {
  require items.all_distinct(each => each)
  claim items.count_of(item) == Int(items.has(item))
  decreases items.size

  if not items.is_empty() { distinct_items_occur_once(items[..items.size - 1], item) }
}

proof fn each_line_is_taken_once(order: [Word], lines: [Str]) {
  require order.size == lines.size, order.all_distinct(word => word.position)
  require every word in order { 0 <= word.position < lines.size }
  claim is_permutation(order.map(word => lines[word.position]), lines)

  (taken, positions) = (order.map(word => word.position), range_list(0, lines.size))
  pigeonhole_in_range(order, word => word.position, 0, lines.size)
  prove every at: Int { taken.count_of(at) == positions.count_of(at) } by {
    distinct_items_occur_once(taken, at)
    prove if 0 <= at < lines.size { positions[at] == at }
  }

  prove is_permutation(taken, positions)
  permutation_map(taken, positions, at => lines[at])
  prove taken.map(at => lines[at]) == order.map(word => lines[word.position])
}
