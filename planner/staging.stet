// Turns the finished groups into ordered stages.

import ../fusion { Edge, Stage, are_edges_in_order }
import ./group_graph { GroupGraph }
import ./groups { Partition }
import ./input { are_among, comes_before, is_listed, lists_each_once }

// Returns the groups that have members, each after those that it waits for. It sorts them afresh
// from the caller's edges, so the order doesn't depend on how the searches for detours went. The
// graph is only there to show that there's no cycle.
internal fn order_groups(partition: Partition, edges: [Edge], _graph: GroupGraph) -> List<u32> {
  proved require partition.groups.size <= input.max_count, are_among(edges, partition.groups.size)
  proved require _graph.is_valid(), _graph.group_of == partition.group_of
  proved require is_permutation(_graph.edges, edges)
  claim never panics
  claim result.all_distinct(group => group)
  claim every group in partition.group_of { is_listed(result, group) }
  claim every index in result {
    partition.groups.get(index) is some(group) and not group.members.is_empty()
  }

  claim every edge in edges {
    partition.group_of.get(edge.from) is some(from)
      and partition.group_of.get(edge.to) is some(to)
      and (from == to or comes_before(result, from, to))
  }

  var handoffs = List<Edge>()
  for at, edge in edges {
    // Each handoff is one of the graph's links, which have no cycle.
    invariant every handoff in handoffs { _graph.has_link(handoff.from, handoff.to) }
    invariant every done in edges[..at] {
      partition.group_of.get(done.from) is some(start)
        and partition.group_of.get(done.to) is some(end)
        and (start == end
          or any handoff in handoffs { handoff.from == start and handoff.to == end })
    }

    from = partition.group_of[edge.from]
    to = partition.group_of[edge.to]
    if from != to { handoffs.push(Edge { ..edge, from, to }) }
  }

  proof group_graph.has_no_cycle(_graph, handoffs)
  order = input.run_order(partition.groups.size, handoffs) catch _ { panic("a merge made a cycle") }
  occupied = order.filter(group => not partition.groups[group].members.is_empty())

  // This step only makes the proof quicker.
  prove every node, group in partition.group_of {
    partition.groups[group].members.count_of(node) == 1
      and is_listed(order, group)
      and is_listed(occupied, group)
  }

  occupied
}

// Returns each node's stage.
internal fn number_stages(partition: Partition, group_order: [u32]) -> List<Int> {
  proved require every group in partition.group_of { is_listed(group_order, group) }
  proved require every group in group_order { group < partition.groups.size }
  claim never panics
  claim result.size == partition.group_of.size
  claim every node, stage in result {
    0 <= stage < group_order.size and group_order[stage] == partition.group_of[node]
  }

  stage_of_group = positions(group_order, partition.groups.size)
  partition.group_of.map(group => stage_of_group[group])
}

internal fn make_stages(partition: Partition, group_order: [u32], run_order: [u32]) -> List<Stage> {
  proved require lists_each_once(run_order, partition.group_of.size)
  proved require every group in group_order { group < partition.groups.size }
  claim never panics
  claim result.size == group_order.size
  claim every at, stage in result {
    partition.groups.get(group_order[at]) is some(group)
      and is_permutation(stage.nodes, group.members)
      and stage.size == group.size
  }

  claim every stage in result { follows(stage.nodes, run_order) }
  claim every stage in result { stage.inputs.is_empty() and stage.outputs.is_empty() }
  claim every stage in result { stage.writes.is_empty() }

  turn = positions(run_order, run_order.size)

  // So each member has a turn.
  prove every group in partition.groups {
    every node in group.members { group.members.count_of(node) > 0 and 0 <= node < turn.size }
  }

  group_order.map(index => {
    group = partition.groups[index]
    Stage { nodes: in_turn(group.members, turn), size: group.size }
  })
}

// An importer's `claim never panics` needs these indexes to be proved apart from `make_stages`.
fn in_turn(members: [Int], turn: [Int]) -> List<Int> {
  proved require every node in members { 0 <= node < turn.size }
  claim never panics

  members.sorted_by(node => turn[node])
}

// Fills in the stages' inputs and outputs.
internal fn connect(edit stages: [Stage], edges: [Edge], stage_of: [Int]) {
  proved require every stage in stages { stage.inputs.is_empty() and stage.outputs.is_empty() }
  proved require are_among(edges, stage_of.size),
    every stage in stage_of { 0 <= stage < stages.size }
  claim never panics
  claim have_same_nodes(stages, old stages)
  claim are_connected(stages, edges, stage_of, edges.size)
  claim have_edges_in_order(stages, edges.size)

  for index, edge in edges {
    if stage_of[edge.from] == stage_of[edge.to] { continue }
    stages[stage_of[edge.from]].outputs.push(index)
    stages[stage_of[edge.to]].inputs.push(index)
  }
}

internal fn saving(edges: [Edge], stage_of: [Int]) -> i128 {
  proved require are_among(edges, stage_of.size)
  claim never panics
  claim result == edges.sum(edge => if stage_of.get(edge.from) == stage_of.get(edge.to) {
    edge.cost
  } else {
    0
  })

  var total: i128 = 0
  for edge in edges {
    if stage_of[edge.from] == stage_of[edge.to] { total += edge.cost }
  }

  total
}

// Returns where each number below `count` is in the order, or -1 if it isn't there.
fn positions(order: [u32], count: Size) -> List<Int> {
  proved require every item in order { item < count }
  claim never panics
  claim result.size == count
  claim every item, position in result {
    if is_listed(order, item) { 0 <= position < order.size and order[position] == item }
  }

  var position_of = List.filled(count, -1)
  for position, item in order { position_of[item] = position }
  position_of
}

// The rest is for proofs.

// The stages' inputs and outputs are the handoffs among the first `count` edges.
internal spec fn are_connected(
  stages: [Stage],
  edges: [Edge],
  stage_of: [Int],
  count: Int,
) -> Bool {
  every index, edge in edges {
    every at, stage in stages {
      starts_here = stage_of.get(edge.from) == at
      ends_here = stage_of.get(edge.to) == at
      stage.outputs.has(index) == (index < count and starts_here and not ends_here)
        and stage.inputs.has(index) == (index < count and ends_here and not starts_here)
    }
  }
}

internal spec fn have_edges_in_order(stages: [Stage], count: Int) -> Bool {
  every stage in stages {
    are_edges_in_order(stage.inputs, count) and are_edges_in_order(stage.outputs, count)
  }
}

spec fn follows(nodes: [Int], run_order: [u32]) -> Bool {
  every i, earlier in nodes {
    every j, later in nodes {
      if comes_before(run_order, earlier, later) { i < j }
    }
  }
}

spec fn have_same_nodes(stages: [Stage], others: [Stage]) -> Bool {
  stages.size == others.size and every at, stage in stages {
    stage.nodes == others[at].nodes and stage.size == others[at].size
  }
}
