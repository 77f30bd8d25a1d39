// Why a Coverage's peak is the highest count. The nodes from a power of two up to the next make a
// level of the tree, and each level sums up the one below it.
part of similar

spec fn Coverage.count_at(self, position: Int) -> Int {
  sum_of(@nodes[@leaf_count..].first_items(max(position + 1, 0)))
}

spec fn sum_of(spans: [Span]) -> Int { spans.sum(span => span.sum) }

spec fn is_power_of_two(n: Int) -> Bool {
  claim if result { n >= 1 }

  n == 1 or (n > 1 and n % 2 == 0 and is_power_of_two(n / 2))
}

spec fn is_tree(nodes: [Span], leaf_count: Int) -> Bool {
  is_power_of_two(leaf_count)
    and nodes.size == 2 * leaf_count
    and every node in 1..leaf_count { joins_children(nodes, node) }
    and every leaf in nodes[leaf_count..] { leaf.peak == leaf.sum }
}

spec fn joins_children(nodes: [Span], node: Int) -> Bool {
  left = nodes.get(2 * node) else return false
  right = nodes.get(2 * node + 1) else return false
  nodes[node].sum == left.sum + right.sum
    and nodes[node].peak == max(left.peak, left.sum + right.peak)
}

proof fn powers_double(low: Int, high: Int) {
  require is_power_of_two(low), is_power_of_two(high)
  claim low >= high or 2 * low <= high

  if 1 < low < high { powers_double(low / 2, high / 2) }
}

proof fn children_have_the_sum(nodes: [Span], leaf_count: Int, from: Int, to: Int) {
  require is_tree(nodes, leaf_count), 1 <= from <= to <= leaf_count
  decreases to - from
  claim sum_of(nodes[from..to]) == sum_of(nodes[2 * from..2 * to])

  if from < to { children_have_the_sum(nodes, leaf_count, from, to - 1) }
}

proof fn below_the_peak(nodes: [Span], leaf_count: Int, level: Int, node: Int) {
  require is_tree(nodes, leaf_count),
    is_power_of_two(level),
    level <= leaf_count,
    level <= node < 2 * level
  decreases level
  claim sum_of(nodes[level..node]) + nodes[node].peak <= nodes[1].peak

  if level > 1 {
    below_the_peak(nodes, leaf_count, level / 2, node / 2)
    children_have_the_sum(nodes, leaf_count, level / 2, node / 2)
  }
}
