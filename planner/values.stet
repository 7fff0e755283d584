// Lists the values that each finished stage reads and writes.

import ../fusion {
  Edge, Plan, Stage, has_edge, is_read, is_result, is_rising, is_written, value_count,
}
import ./input { are_among }
import ./staging { are_connected, have_edges_in_order }

// Returns whether each node is a result.
internal fn mark_results(node_count: Size, edges: [Edge], results: [Int]) -> List<Bool> {
  proved require are_among(edges, node_count), every node in results { 0 <= node < node_count }
  claim never panics
  claim result.size == node_count
  claim every node, mark in result { mark == is_result(node, edges, results) }

  var marks = List.filled(node_count, true)
  for edge in edges { marks[edge.from] = false }
  for node in results { marks[node] = true }
  marks
}

internal fn list_reads(edit stages: [Stage], edges: [Edge], stage_of: ProofOnly<List<Int>>) {
  proved require are_connected(stages, edges, stage_of, edges.size),
    have_edges_in_order(stages, edges.size)
  claim never panics
  claim every at, stage in stages { stage.lists_reads(at, stage_of, edges) }
  claim every at, stage in stages {
    identical(stage, Stage { ..(old stages)[at], reads: stage.reads })
  }

  for edit stage in stages { stage.reads = carried_by(stage.inputs, edges) }
}

// Returns the values that the listed edges carry, in rising order with no repeats.
fn carried_by(listed: [Int], edges: [Edge]) -> List<Int> {
  proved require every index in listed { 0 <= index < edges.size }
  claim never panics
  claim is_rising(result)
  claim every node: Int {
    result.has(node) == any index in listed { edges[index].from == node }
  }

  var carried = listed.map(index => edges[index].from)
  carried.sort()
  carried.dedup()
  carried
}

internal fn list_writes(edit stages: [Stage], edges: [Edge], results: [Int], stage_of: [Int]) {
  proved require are_among(edges, stage_of.size),
    every node in results { 0 <= node < stage_of.size }
  proved require every at in stage_of { 0 <= at < stages.size }
  proved require every stage in stages { stage.writes.is_empty() }
  claim never panics
  claim every at, stage in stages { stage.lists_writes(at, stage_of, edges, results) }
  claim every at, stage in stages {
    identical(stage, Stage { ..(old stages)[at], writes: stage.writes })
  }

  var is_needed = mark_results(stage_of.size, edges, results)
  for index, edge in edges {
    invariant every node, mark in is_needed {
      mark
        == (is_result(node, edges, results) or any done in edges[..index] {
          done.from == node and stage_of.get(done.to) != stage_of.get(node)
        })
    }

    if stage_of[edge.from] != stage_of[edge.to] { is_needed[edge.from] = true }
  }

  for node, at in stage_of {
    invariant every index, stage in stages {
      is_rising(stage.writes) and every other: Int {
        stage.writes.has(other)
          == (other < node and is_written(other, index, stage_of, edges, results))
      }
    }

    if is_needed[node] { stages[at].writes.push(node) }
  }
}

// The rest is for proofs.

// A list that has each wanted node once is as long as their count.
internal proof fn size_is_count(listed: [Int], node_count: Int, is_wanted: fn(Int) -> Bool) {
  require node_count >= 0, listed.all_distinct(node => node)
  require every node in listed { 0 <= node < node_count }
  require every node in 0..node_count { listed.has(node) == is_wanted(node) }
  claim listed.size == range_list(0, node_count).count(is_wanted)

  wanted = range_list(0, node_count).filter(is_wanted)
  prove every node in listed { range_list(0, node_count)[node] == node and wanted.has(node) }
  pigeonhole(listed, node => node, wanted)
  pigeonhole(wanted, node => node, listed)
}

// A count depends on which nodes a group has, and not on its number or on the other groups.
internal proof fn has_same_count(
  group: Int,
  group_of: [Int],
  other: Int,
  other_of: [Int],
  edges: [Edge],
  results: [Int],
) {
  require group_of.size == other_of.size
  require every node in 0..group_of.size { (group_of[node] == group) == (other_of[node] == other) }
  claim value_count(group, group_of, edges, results) == value_count(other, other_of, edges, results)

  all = range_list(0, group_of.size)
  count_same(
    all,
    node => is_read(node, group, group_of, edges),
    node => is_read(node, other, other_of, edges),
  )
  count_same(
    all,
    node => is_written(node, group, group_of, edges, results),
    node => is_written(node, other, other_of, edges, results),
  )
}

internal proof fn lists_give_count(
  stage: Stage,
  at: Int,
  stage_of: [Int],
  edges: [Edge],
  results: [Int],
) {
  require stage.lists_reads(at, stage_of, edges), stage.lists_writes(at, stage_of, edges, results)
  require are_among(edges, stage_of.size), stage_of.size <= input.max_count
  claim stage.reads.size + stage.writes.size == value_count(at, stage_of, edges, results)

  size_is_count(stage.reads, stage_of.size, node => is_read(node, at, stage_of, edges))
  size_is_count(stage.writes, stage_of.size, node => is_written(node, at, stage_of, edges, results))
}

internal proof fn can_run_on_lists(plan: Plan, edges: [Edge], results: [Int]) {
  require plan.has_each_node_once(plan.stage_of.size), plan.lists_values(edges, results)
  require every edge in edges {
    plan.stage_of.get(edge.from) is some(from)
      and plan.stage_of.get(edge.to) is some(to)
      and from <= to
  }

  claim every edge in edges { plan.delivers(edge) }
  claim plan.keeps_results(edges, results)
  claim plan.moves_only_what_is_needed(edges, results)

  prove every at, stage in plan.stages {
    every node: Int { stage.nodes.has(node) == (plan.stage_of.get(node) == at) }
  }

  prove every edge in edges {
    plan.is_fused(edge)
      or (plan.stages[plan.stage_of[edge.from]].writes.has(edge.from)
        and plan.stages[plan.stage_of[edge.to]].reads.has(edge.from))
  }
}
