// The terms that the claims on `fuse` are written in. None of this is compiled.

part of fusion

// The arguments of a call of `fuse`.
pub spec data Problem<Kind> {
  nodes: List<Node<Kind>>,
  edges: List<Edge>,
  max_size: Int,
  can_share: List<List<Bool>> = [],  // What the test of kinds says of each node and each other.
  results: List<Int> = [],
  max_values: Int? = none,
  barriers: List<Int> = [],
}

// The rules read the test's answers from a table, and don't take the test itself. An importer's
// proof of `is_greedy` needs that, since it can then just compare its table with the call's.
pub spec fn Problem.new(
  nodes: [Node<Kind>],
  edges: [Edge],
  max_size: Int,
  can_share: pure fn(Kind, Kind) -> Bool,
  results: [Int],
  max_values: Int?,
  barriers: [Int],
) -> Problem<Kind> {
  // An importer's proof needs this, to get from the table back to its own test.
  claim every a, first in nodes {
    every b, second in nodes {
      result.can_pair(a, b)
        == (can_share(first.kind, second.kind) and can_share(second.kind, first.kind))
    }
  }

  answers = nodes.map(first => nodes.map(second => can_share(first.kind, second.kind)))
  Problem { nodes, edges, max_size, can_share: answers, results, max_values, barriers }
}

pub spec fn are_in_range<Kind>(nodes: [Node<Kind>], edges: [Edge], max_size: Int) -> Bool {
  have_valid_numbers(nodes, edges, max_size) and nodes.size <= 1 << 30 and edges.size <= 1 << 30
}

spec fn have_valid_numbers<Kind>(nodes: [Node<Kind>], edges: [Edge], max_size: Int) -> Bool {
  max_size >= 0
    and (every node in nodes { node.size >= 0 })
    and every edge in edges { not edge.dangles(nodes.size) and edge.cost >= 0 }
}

spec fn Edge.dangles(self, node_count: Int) -> Bool {
  not (0 <= @from < node_count and 0 <= @to < node_count)
}

pub spec fn are_values_in_range(node_count: Int, results: [Int], max_values: Int?) -> Bool {
  is_within(0, max_values) and every node in results { 0 <= node < node_count }
}

pub spec fn are_barriers_in_range(edge_count: Int, barriers: [Int]) -> Bool {
  every edge in barriers { 0 <= edge < edge_count }
}

pub spec fn is_within(count: Int, max_values: Int?) -> Bool {
  if max_values is some(most) { count <= most } else { true }
}

// The input has this fault, and none that would be reported before it.
pub spec fn Problem.is_first_fault(self, fault: InvalidInput) -> Bool {
  Problem { nodes, edges, max_size, can_share: _, results, max_values, barriers } = self
  is_graph_valid = are_in_range(nodes, edges, max_size) and is_acyclic(edges)
  match fault {
    :negative_limit => max_size < 0
    :negative_size(at) =>
      0 <= at < nodes.size and have_valid_numbers(nodes[..at], [], max_size) and nodes[at].size < 0
    :dangling_edge(at) => 0 <= at < edges.size
      and have_valid_numbers(nodes, edges[..at], max_size)
      and edges[at].dangles(nodes.size)
    :negative_cost(at) => 0 <= at < edges.size
      and have_valid_numbers(nodes, edges[..at], max_size)
      and not edges[at].dangles(nodes.size)
      and edges[at].cost < 0
    :graph_too_large =>
      have_valid_numbers(nodes, edges, max_size) and not are_in_range(nodes, edges, max_size)
    :cyclic(cycle) => are_in_range(nodes, edges, max_size) and is_cycle(cycle, edges)
    :negative_value_limit => is_graph_valid and max_values is some(most) and most < 0
    :dangling_result(at) => is_graph_valid
      and 0 <= at < results.size
      and are_values_in_range(nodes.size, results[..at], max_values)
      and not (0 <= results[at] < nodes.size)
    :dangling_barrier(at) => is_graph_valid
      and are_values_in_range(nodes.size, results, max_values)
      and 0 <= at < barriers.size
      and are_barriers_in_range(edges.size, barriers[..at])
      and not (0 <= barriers[at] < edges.size)
  }
}

pub spec fn has_edge(edges: [Edge], from: Int, to: Int) -> Bool {
  any edge in edges { edge.from == from and edge.to == to }
}

// No node is listed twice. Each has an edge to the next, and the last has one to the first.
pub spec fn is_cycle(cycle: [Int], edges: [Edge]) -> Bool {
  cycle.size > 0
    and cycle.all_distinct(node => node)
    and (every i in 1..cycle.size { has_edge(edges, cycle[i - 1], cycle[i]) })
    and has_edge(edges, cycle[cycle.size - 1], cycle[0])
}

pub spec fn is_acyclic(edges: [Edge]) -> Bool {
  every cycle: List<Int> { not is_cycle(cycle, edges) }
}

// Each node appears once in the stage that `stage_of` names, and the stages hold nothing else.
pub spec fn Plan.has_each_node_once(self, node_count: Int) -> Bool {
  @stage_of.size == node_count
    and (every at in @stage_of { 0 <= at < @stages.size })
    and every at, stage in @stages {
      every node: Int {
        stage.nodes.count_of(node) == if @stage_of.get(node) == at { 1 } else { 0 }
      }
    }
}

pub spec fn total_size<Kind>(members: [Int], nodes: [Node<Kind>]) -> Int {
  members.sum(member => nodes.get(member)?.size else 0)
}

pub spec fn are_compatible<Kind>(
  members: [Int],
  nodes: [Node<Kind>],
  can_share: pure fn(Kind, Kind) -> Bool,
) -> Bool {
  every a, first in nodes {
    every b, second in nodes {
      if a != b and members.has(a) and members.has(b) { can_share(first.kind, second.kind) }
    }
  }
}

// The edge leads to a later stage, or to a later node of its own stage. If all do, there's no
// cycle.
pub spec fn Plan.runs_in_order(self, edge: Edge) -> Bool {
  from = @stage_of.get(edge.from) else return false
  to = @stage_of.get(edge.to) else return false
  from <= to and every stage in @stages {
    every i, producer in stage.nodes {
      every j, consumer in stage.nodes {
        if producer == edge.from and consumer == edge.to { i < j }
      }
    }
  }
}

pub spec fn Plan.is_fused(self, edge: Edge) -> Bool {
  @stage_of.get(edge.from) == @stage_of.get(edge.to)
}

// An edge is listed as unfused, and as an output and an input of its stages, just if it leads from
// one to another.
pub spec fn Plan.lists_handoffs(self, edges: [Edge]) -> Bool {
  every index, edge in edges {
    (any left in @unfused { left.edge == index }) == not @is_fused(edge)
      and every at, stage in @stages {
        stage.outputs.has(index) == (not @is_fused(edge) and @stage_of.get(edge.from) == at)
          and stage.inputs.has(index) == (not @is_fused(edge) and @stage_of.get(edge.to) == at)
      }
  }
}

// Each number is that of one of the first `count` edges, and is higher than those before it.
pub spec fn are_edges_in_order(listed: [Int], count: Int) -> Bool {
  every j, later in listed {
    0 <= later < count and every i in 0..j { listed[i] < later }
  }
}

// Each stage lists just the values that it reads and writes, in rising order.
pub spec fn Plan.lists_values(self, edges: [Edge], results: [Int]) -> Bool {
  every at, stage in @stages {
    stage.lists_reads(at, @stage_of, edges) and stage.lists_writes(at, @stage_of, edges, results)
  }
}

pub spec fn Stage.lists_reads(self, at: Int, stage_of: [Int], edges: [Edge]) -> Bool {
  is_rising(@reads) and every node: Int { @reads.has(node) == is_read(node, at, stage_of, edges) }
}

pub spec fn Stage.lists_writes(
  self,
  at: Int,
  stage_of: [Int],
  edges: [Edge],
  results: [Int],
) -> Bool {
  is_rising(@writes) and every node: Int {
    @writes.has(node) == is_written(node, at, stage_of, edges, results)
  }
}

pub spec fn is_rising(listed: [Int]) -> Bool {
  every j, later in listed {
    every i in 0..j { listed[i] < later }
  }
}

// A stage that has the edge's second node either makes the value itself, or reads it after an
// earlier stage has written it.
pub spec fn Plan.delivers(self, edge: Edge) -> Bool {
  every at, stage in @stages {
    if stage.nodes.has(edge.to) and not stage.nodes.has(edge.from) {
      stage.reads.has(edge.from) and any earlier in 0..at { @stages[earlier].writes.has(edge.from) }
    }
  }
}

pub spec fn Plan.keeps_results(self, edges: [Edge], results: [Int]) -> Bool {
  every stage in @stages {
    every node in stage.nodes {
      if is_result(node, edges, results) { stage.writes.has(node) }
    }
  }
}

// A stage only reads what one of its nodes needs and none makes. It only writes what it makes, and
// only if that's a result or a later stage reads it.
pub spec fn Plan.moves_only_what_is_needed(self, edges: [Edge], results: [Int]) -> Bool {
  every at, stage in @stages {
    (every value in stage.reads {
      not stage.nodes.has(value) and any node in stage.nodes { has_edge(edges, value, node) }
    })
      and every value in stage.writes {
        stage.nodes.has(value)
          and (is_result(value, edges, results)
            or any later in at + 1..@stages.size { @stages[later].reads.has(value) })
      }
  }
}

// From here on, `stage_of` may be any way to put the nodes in stages, and not just a plan's.

// An edge leads from a node of one stage to a node of the other.
pub spec fn feeds(edges: [Edge], stage_of: [Int], from: Int, to: Int) -> Bool {
  any edge in edges {
    stage_of.get(edge.from) == from and stage_of.get(edge.to) == to
  }
}

pub spec data Route { stages: List<Int> }

// Each stage on the route feeds the next, unless they're the same stage.
pub spec fn is_route(route: Route, edges: [Edge], stage_of: [Int], from: Int, to: Int) -> Bool {
  stages = route.stages
  stages.first() == from and stages.last() == to and every i in 1..stages.size {
    stages[i - 1] == stages[i] or feeds(edges, stage_of, stages[i - 1], stages[i])
  }
}

pub spec fn leads_to(edges: [Edge], stage_of: [Int], from: Int, to: Int) -> Bool {
  opaque
  any route: Route { is_route(route, edges, stage_of, from, to) }
}

// The middle stage is a third one, which waits for `from` and which `to` waits for.
pub spec fn runs_between(edges: [Edge], stage_of: [Int], from: Int, middle: Int, to: Int) -> Bool {
  middle != from
    and middle != to
    and leads_to(edges, stage_of, from, middle)
    and leads_to(edges, stage_of, middle, to)
}

pub spec fn has_detour(edges: [Edge], stage_of: [Int], from: Int, to: Int) -> Bool {
  any middle in stage_of { runs_between(edges, stage_of, from, middle, to) }
}

// The edge at this position leads from the one stage to the other.
pub spec fn crosses(position: Int, edges: [Edge], stage_of: [Int], from: Int, to: Int) -> Bool {
  edges.get(position) is some(edge)
    and stage_of.get(edge.from) == from
    and stage_of.get(edge.to) == to
}

pub spec fn Problem.has_barrier(self, stage_of: [Int], from: Int, to: Int) -> Bool {
  any barrier in @barriers { crosses(barrier, @edges, stage_of, from, to) }
}

pub spec fn stage_size<Kind>(nodes: [Node<Kind>], stage_of: [Int], stage: Int) -> Int {
  range_list(0, nodes.size)
    .sum(node => if stage_of.get(node) == stage { nodes.get(node)?.size else 0 } else { 0 })
}

// Every node of one stage can be with every node of the other.
pub spec fn Problem.can_mix(self, stage_of: [Int], from: Int, to: Int) -> Bool {
  every a, first in stage_of {
    every b, second in stage_of {
      if first == from and second == to { @can_pair(a, b) }
    }
  }
}

pub spec fn Problem.can_pair(self, a: Int, b: Int) -> Bool {
  @can_share.get(a)?.get(b) == true and @can_share.get(b)?.get(a) == true
}

pub spec fn is_result(node: Int, edges: [Edge], results: [Int]) -> Bool {
  results.has(node) or every edge in edges { edge.from != node }
}

pub spec fn is_read(node: Int, stage: Int, stage_of: [Int], edges: [Edge]) -> Bool {
  stage_of.get(node) != stage
    and any edge in edges { edge.from == node and stage_of.get(edge.to) == stage }
}

pub spec fn is_written(
  node: Int,
  stage: Int,
  stage_of: [Int],
  edges: [Edge],
  results: [Int],
) -> Bool {
  stage_of.get(node) == stage
    and (is_result(node, edges, results)
      or any edge in edges { edge.from == node and stage_of.get(edge.to) != stage })
}

pub spec fn value_count(stage: Int, stage_of: [Int], edges: [Edge], results: [Int]) -> Int {
  opaque
  all = range_list(0, stage_of.size)
  all.count(node => is_read(node, stage, stage_of, edges))
    + all.count(node => is_written(node, stage, stage_of, edges, results))
}

// The count that the stages at the edge's ends would have together.
pub spec fn Edge.merged_count(self, stage_of: [Int], edges: [Edge], results: [Int]) -> Int {
  from = stage_of.get(@from) else return 0
  to = stage_of.get(@to) else return 0
  value_count(from, after_merge(stage_of, from, to, from), edges, results)
}

// The two lists put the same nodes together, though they may number the stages differently.
pub spec fn are_same_stages(stage_of: [Int], other: [Int]) -> Bool {
  stage_of.size == other.size and every a, first in stage_of {
    every b, second in stage_of { (first == second) == (other[a] == other[b]) }
  }
}

// The reason is true of the two stages, and none that would be given before it is.
pub spec fn Problem.is_first_reason(
  self,
  reason: Reason,
  from: Int,
  to: Int,
  stage_of: [Int],
) -> Bool {
  opaque

  // Each of these includes the ones above it.
  passes_barriers = not @has_barrier(stage_of, from, to)
  passes_size = passes_barriers
    and stage_size(@nodes, stage_of, from) + stage_size(@nodes, stage_of, to) <= @max_size
  passes_kinds = passes_size and @can_mix(stage_of, from, to)
  passes_cycles = passes_kinds and not has_detour(@edges, stage_of, from, to)
  match reason {
    :barrier(named) => @barriers.has(named) and crosses(named, @edges, stage_of, from, to)
    :too_large => passes_barriers and not passes_size
    :incompatible(a, b) =>
      passes_size and stage_of.get(a) == from and stage_of.get(b) == to and not @can_pair(a, b)
    :would_cycle(middle) =>
      passes_kinds and stage_of.has(middle) and runs_between(@edges, stage_of, from, middle, to)
    :too_many_values(count) => passes_cycles
      and from != to
      and count == value_count(from, after_merge(stage_of, from, to, from), @edges, @results)
      and not is_within(count, @max_values)
  }
}

// The edge has the first reason that's true of its two stages. A barrier names itself, and any
// other edge names the first barrier between those stages.
pub spec fn Problem.is_explained(self, left: UnfusedEdge, stage_of: [Int]) -> Bool {
  edge = @edges.get(left.edge) else return false
  from = stage_of.get(edge.from) else return false
  to = stage_of.get(edge.to) else return false
  @is_first_reason(left.reason, from, to, stage_of) and match left.reason {
    :barrier(named) if @barriers.has(left.edge) => named == left.edge
    :barrier(named) => every other in @barriers {
      named <= other or not crosses(other, @edges, stage_of, from, to)
    }
    else => true
  }
}

// The edge leads from one stage to another, and there's no reason to keep them apart.
pub spec fn Problem.can_fuse(self, edge: Edge, stage_of: [Int]) -> Bool {
  stage_of.get(edge.from) is some(from)
    and stage_of.get(edge.to) is some(to)
    and from != to
    and not @has_barrier(stage_of, from, to)
    and stage_size(@nodes, stage_of, from) + stage_size(@nodes, stage_of, to) <= @max_size
    and @can_mix(stage_of, from, to)
    and not has_detour(@edges, stage_of, from, to)
    and is_within(edge.merged_count(stage_of, @edges, @results), @max_values)
}

// The stages at the edge's ends have become one, with the number of either. No other has changed.
pub spec fn Edge.was_fused(self, before: [Int], after: [Int]) -> Bool {
  before.get(@from) is some(from)
    and before.get(@to) is some(to)
    and (after == after_merge(before, from, to, from) or after == after_merge(before, from, to, to))
}

pub spec fn after_merge(stage_of: [Int], from: Int, to: Int, kept: Int) -> [Int] {
  stage_of.map(stage => if stage == from or stage == to { kept } else { stage })
}

// What `stage_of` was at first, and after each merge.
pub spec data History { states: List<List<Int>> }

// Starting from a stage for each node, the best merge at each point leads to these stages.
pub spec fn Problem.is_greedy(self, stage_of: [Int]) -> Bool {
  any history: History {
    @is_greedy_history(history)
      and history.states.last() is some(end)
      and are_same_stages(end, stage_of)
  }
}

pub spec fn Problem.is_greedy_history(self, history: History) -> Bool {
  states = history.states
  states.size > 0
    and states[0] == range_list(0, @nodes.size)
    and every i in 1..states.size { @is_best_merge(states[i - 1], states[i]) }
}

// The merge is across the costliest edge that can be fused, or the first of those that tie.
pub spec fn Problem.is_best_merge(self, before: [Int], after: [Int]) -> Bool {
  opaque
  any index, edge in @edges {
    edge.was_fused(before, after) and @can_fuse(edge, before) and every other, rival in @edges {
      if rival.cost > edge.cost or (rival.cost == edge.cost and other < index) {
        not @can_fuse(rival, before)
      }
    }
  }
}
