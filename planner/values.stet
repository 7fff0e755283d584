// Lists the values that each finished stage reads and writes.

import ../fusion { Edge, Stage }

// Returns whether each node is a result.
internal fn mark_results(node_count: Size, edges: [Edge], results: [Int]) -> List<Bool> {
  var marks = List.filled(node_count, true)
  for edge in edges { marks[edge.from] = false }
  for node in results { marks[node] = true }
  marks
}

internal fn list_reads(edit stages: [Stage], edges: [Edge]) {
  for edit stage in stages { stage.reads = carried_by(stage.inputs, edges) }
}

// Returns the values that the listed edges carry, in rising order with no repeats.
fn carried_by(listed: [Int], edges: [Edge]) -> List<Int> {
  var carried = listed.map(index => edges[index].from)
  carried.sort()
  carried.dedup()
  carried
}

internal fn list_writes(edit stages: [Stage], edges: [Edge], results: [Int], stage_of: [Int]) {
  var is_needed = mark_results(stage_of.size, edges, results)
  for edge in edges {
    if stage_of[edge.from] != stage_of[edge.to] { is_needed[edge.from] = true }
  }

  for node, at in stage_of {
    if is_needed[node] { stages[at].writes.push(node) }
  }
}
