// Counts the values that each group reads or writes, as the groups merge.
//
// A value has a use at the node that makes it, one at the end of each of its edges, and one outside
// the graph if it's a result. A group reads or writes it just if it has some of those, but not all.

import ../fusion { Edge }
import ./values

// The values that a group reads or writes, each with the number of its uses in that group.
type Boundary = Map<Int, Int>

internal type Tally { total_uses: List<Int>, boundaries: List<Boundary> }

// Makes a group for each node.
internal fn Tally.new(node_count: Size, edges: [Edge], results: [Int]) -> Tally {
  var total_uses = values.mark_results(node_count, edges, results).map(mark => 1 + Int(mark))
  var boundaries = List.filled_by(node_count, _ => Boundary())
  for node in 0..node_count { boundaries[node][node] = 1 }
  for edge in edges {
    total_uses[edge.from] += 1
    boundaries[edge.to].increment(edge.from)
  }

  Tally { total_uses, boundaries }
}

// Returns how many values two groups would read and write if they merged.
internal fn Tally.count_together(self, from: Int, to: Int) -> Int {
  (ours, theirs) = (@boundaries[from].size, @boundaries[to].size)
  (smaller, larger) = if ours <= theirs { (from, to) } else { (to, from) }
  joined_size(@boundaries[larger], @boundaries[smaller], @total_uses)
}

internal fn Tally.merge(edit self, kept: Int, absorbed: Int) {
  moved = replace(edit @boundaries[absorbed], Map())
  join(edit @boundaries[kept], moved, @total_uses)
}

// The size that `join` would leave. It only walks `theirs`, however large `ours` is.
fn joined_size(ours: Boundary, theirs: Boundary, total_uses: [Int]) -> Int {
  var size: Int = ours.size
  for value, uses in theirs {
    match ours.get(value) {
      some(others) => if uses + others == total_uses[value] { size -= 1 }
      none => size += 1
    }
  }

  size
}

fn join(edit ours: Boundary, theirs: Boundary, total_uses: [Int]) {
  for value, uses in theirs {
    together = uses + (ours.get(value) else 0)
    if together == total_uses[value] { ours.swap_remove(value) } else { ours[value] = together }
  }
}
