// Applies the limit on values, and remembers the edges that it has refused.
//
// A count can fall as a group grows, so a refusal isn't final. But the count depends only on which
// nodes the two groups have, so the refusal stands until one of them merges.

import ../fusion { Edge }
import ./tally { Tally }

internal type ValueLimit {
  max_values: Int?,
  tally: Tally,
  refused: List<Set<Size>>,  // The ranks of the edges refused at each group since it last merged.
}

// With no limit, it tracks nothing, and so costs nothing.
internal fn ValueLimit.new(
  node_count: Size,
  edges: [Edge],
  results: [Int],
  max_values: Int?,
) -> ValueLimit {
  if max_values is none {
    return ValueLimit { max_values, tally: Tally.new(0, [], []), refused: [] }
  }

  ValueLimit {
    max_values,
    tally: Tally.new(node_count, edges, results),
    refused: List.filled_by(node_count, _ => Set<Size>()),
  }
}

// Returns the count that two groups would have together, if that's over the limit.
internal fn ValueLimit.count_if_over(self, from: Int, to: Int) -> Int? {
  most = try @max_values
  count = @tally.count_together(from, to)
  if count > most { count } else { none }
}

internal fn ValueLimit.refuse(edit self, rank: Size, from: Int, to: Int) {
  @refused[from].add(rank)
  @refused[to].add(rank)
}

// Returns the ranks of the refused edges that may fit now.
internal fn ValueLimit.merge(edit self, kept: Int, absorbed: Int) -> List<Size> {
  if @max_values is none { return [] }
  @tally.merge(kept, absorbed)
  replace(edit @refused[kept], Set()).keys() + replace(edit @refused[absorbed], Set()).keys()
}
