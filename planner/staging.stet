// Turns the finished groups into ordered stages.

import ../fusion { Edge, Stage }
import ./groups { Partition }
import ./input

// Returns the groups that have members, each after those that it waits for. It sorts them afresh
// from the caller's edges, so that a fault in the search for detours could never get a cycle into a
// plan.
pub fn order_groups(partition: Partition, edges: [Edge]) -> List<u32> {
  var handoffs = List<Edge>()
  for edge in edges {
    from = partition.group_of[edge.from]
    to = partition.group_of[edge.to]
    if from != to { handoffs.push(Edge { ..edge, from, to }) }
  }

  order = input.run_order(partition.groups.size, handoffs) catch _ { panic("a merge made a cycle") }
  order.filter(group => not partition.groups[group].members.is_empty())
}

// Returns each node's stage.
pub fn number_stages(partition: Partition, group_order: [u32]) -> List<Int> {
  stage_of_group = positions(group_order, partition.groups.size)
  partition.group_of.map(group => stage_of_group[group])
}

pub fn make_stages(partition: Partition, group_order: [u32], run_order: [u32]) -> List<Stage> {
  claim every stage in result { stage.inputs.is_empty() and stage.outputs.is_empty() }

  turn = positions(run_order, run_order.size)
  group_order.map(index => {
    group = partition.groups[index]
    Stage { nodes: group.members.sorted_by(node => turn[node]), size: group.size }
  })
}

// Fills in the stages' inputs and outputs.
pub fn connect(edit stages: [Stage], edges: [Edge], stage_of: [Int]) {
  proved require every stage in stages { stage.inputs.is_empty() and stage.outputs.is_empty() }
  claim are_connected(stages, edges, stage_of, edges.size)

  for index, edge in edges {
    invariant are_connected(stages, edges, stage_of, index)

    if stage_of[edge.from] == stage_of[edge.to] { continue }
    stages[stage_of[edge.from]].outputs.push(index)
    stages[stage_of[edge.to]].inputs.push(index)
  }
}

pub fn saving(edges: [Edge], stage_of: [Int]) -> i128 {
  claim result == edges.sum(edge => if stage_of.get(edge.from) == stage_of.get(edge.to) {
    edge.cost
  } else {
    0
  })

  var total: i128 = 0
  for edge in edges {
    if stage_of[edge.from] == stage_of[edge.to] { total += edge.cost }
  }

  total
}

// Returns where each number below `count` is in the order, or -1 if it isn't there.
fn positions(order: [u32], count: Size) -> List<Int> {
  var position_of = List.filled(count, -1)
  for position, item in order { position_of[item] = position }
  position_of
}

// The stages' inputs and outputs are the handoffs among the first `count` edges.
spec fn are_connected(stages: [Stage], edges: [Edge], stage_of: [Int], count: Int) -> Bool {
  every index, edge in edges {
    every at, stage in stages {
      starts_here = stage_of.get(edge.from) == at
      ends_here = stage_of.get(edge.to) == at
      stage.outputs.has(index) == (index < count and starts_here and not ends_here)
        and stage.inputs.has(index) == (index < count and ends_here and not starts_here)
    }
  }
}
