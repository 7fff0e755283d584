// Worked cases for edges that are marked as barriers.

import fusion { InvalidInput, Stage }
import ./helpers { Graph, members, reasons }

fn chain() -> Graph {
  Graph { node_count: 4, edges: [(0, 1, 5), (1, 2, 9), (2, 3, 5)] }
}

test "a barrier is a handoff like any other" {
  plan = chain().plan(barriers: [1])
  expect plan.stages == [
    Stage { nodes: [0, 1], size: 2, outputs: [1], writes: [1] },
    Stage { nodes: [2, 3], size: 2, inputs: [1], reads: [1], writes: [3] },
  ]
  expect reasons(plan) == [(1, :barrier(1))] and plan.saving == 10
  expect "{plan.unfused[0].reason}" == "edge 1 is a barrier"
}

test "barriers may come in any order, with repeats" {
  plan = chain().plan(barriers: [2, 0, 2])
  expect members(plan) == [[0], [1, 2], [3]] and plan.saving == 9
  expect reasons(plan) == [(0, :barrier(0)), (2, :barrier(2))]
}

test "an empty list of barriers keeps nothing apart" {
  plan = chain().plan(barriers: [])
  expect members(plan) == [[0, 1, 2, 3]] and plan.saving == 19
}

test "a barrier is the first reason" {
  plan = Graph { node_count: 3, edges: [(0, 1, 9), (1, 2, 1)] }.plan(max_size: 2, barriers: [0])
  expect members(plan) == [[0], [1, 2]] and plan.saving == 1
  expect reasons(plan) == [(0, :barrier(0))]
}

fn fork() -> Graph { Graph { node_count: 3, edges: [(0, 1, 5), (0, 2, 3)] } }

test "another edge that carries a barrier's value can be fused" {
  plan = fork().plan(barriers: [0])
  expect plan.stages == [
    Stage { nodes: [0, 2], size: 2, outputs: [0], writes: [0, 2] },
    Stage { nodes: [1], size: 1, inputs: [0], reads: [0], writes: [1] },
  ]
  expect plan.saving == 3
}

test "a barrier's value counts toward the limit" {
  plan = fork().plan(max_values: 1, barriers: [0])
  expect members(plan) == [[0], [1], [2]] and plan.saving == 0
  expect reasons(plan) == [(0, :barrier(0)), (1, :too_many_values(2))]
}

test "a parallel edge doesn't fuse a barrier, whatever the two cost" {
  most = Int.max_value()
  graph = Graph { node_count: 2, edges: [(0, 1, each(0, most)), (0, 1, each(0, most))] }
  plan = graph.plan(barriers: [1])
  expect reasons(plan) == [(0, :barrier(1)), (1, :barrier(1))] and plan.saving == 0
}

test "a path around a barrier is cut at its cheapest edge" {
  graph = Graph { node_count: 4, edges: [(0, 1, 9), (1, 2, 2), (2, 3, 5), (0, 3, each(0, 99))] }
  plan = graph.plan(barriers: [3])
  expect members(plan) == [[0, 1], [2, 3]] and plan.saving == 14
  expect reasons(plan) == [(1, :barrier(3)), (3, :barrier(3))]
}

test "a barrier names itself, and another edge names the first one between its stages" {
  (first, last) = each((5, 9), (9, 5))
  graph = Graph { node_count: 2, edges: [(0, 1, first), (0, 1, 1), (0, 1, last)] }
  plan = graph.plan(barriers: [2, 1])
  expect members(plan) == [[0], [1]] and plan.saving == 0
  expect reasons(plan) == [(0, :barrier(1)), (1, :barrier(1)), (2, :barrier(2))]
}

test "a path of barriers is still a detour" {
  plan = Graph { node_count: 3, edges: [(0, 1, 1), (1, 2, 1), (0, 2, 9)] }.plan(barriers: [0, 1])
  expect reasons(plan) == [(0, :barrier(0)), (1, :barrier(1)), (2, :would_cycle(1))]
}

fn pair() -> Graph { Graph { node_count: 2, edges: [(0, 1, 1)] } }

test "a barrier has to be an edge" {
  expect pair().plan(barriers: [0, 0, 1, -1]) fails :dangling_barrier(2)
  expect pair().plan(barriers: [each(-1, 1 << 32, Int.min_value())]) fails :dangling_barrier(0)
  expect Graph { node_count: 0, edges: [] }.plan(barriers: [0]) fails :dangling_barrier(0)
  expect "{InvalidInput.dangling_barrier(2)}" == "barrier 2 refers to an edge that doesn't exist"
}

test "a bad barrier is the last fault to be reported" {
  expect pair().plan(results: [5], barriers: [0, 0, 1, -1]) fails :dangling_result(0)
  expect pair().plan(max_values: -1, barriers: [1]) fails :negative_value_limit
  expect Graph { node_count: 1, edges: [(0, 0, 1)] }.plan(barriers: [0, 1]) fails :cyclic([0])
}
