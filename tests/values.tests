// Worked cases for the values that stages read and write, and for the limit on them.

import fusion { InvalidInput }
import ./helpers { Graph, listing, reasons }

test "a value is listed once, however many edges carry it" {
  graph = Graph {
    node_count: 4,
    edges: [(0, 1, 1), (0, 2, 1), (0, 2, 1), (1, 2, 5), (2, 3, 5)],
    hosts: [0],
  }

  plan = graph.plan(results: [1, 1])
  expect listing(plan) == [([0], [], [0]), ([1, 2, 3], [0], [1, 3])]
  expect plan.stages[1].inputs == [0, 1, 2] and plan.saving == 10
}

test "a node with no edges is a result" {
  expect listing(Graph { node_count: 1, edges: [] }.plan()) == [([0], [], [0])]
}

fn fed_by_hosts() -> Graph {
  Graph { node_count: 5, edges: [(0, 3, 1), (1, 3, 1), (2, 4, 1), (3, 4, 9)], hosts: [0, 1, 2] }
}

test "a stage's count may equal the limit" {
  plan = fed_by_hosts().plan(max_values: each(4, Int.max_value()))
  expect listing(plan)[3] == ([3, 4], [0, 1, 2], [4]) and plan.saving == 9
}

test "a merge that would be over the limit is refused" {
  plan = fed_by_hosts().plan(max_values: 3)
  expect plan.stages.size == 5 and reasons(plan)[3] == (3, :too_many_values(4))
}

test "a result counts even if only its own stage uses it" {
  plan = fed_by_hosts().plan(results: [3], max_values: 4)
  expect plan.stages.size == 5
  expect reasons(plan) == [
    (0, :incompatible(0, 3)),
    (1, :incompatible(1, 3)),
    (2, :incompatible(2, 4)),
    (3, :too_many_values(5)),
  ]
  expect "{plan.unfused[3].reason}"
    == "the merged stage's value count would be 5, which is over the limit"
}

test "once its count has fallen, a refused edge goes ahead of cheaper ones" {
  graph = Graph { node_count: 4, edges: [(0, 2, 5), (1, 3, 1), (2, 3, 9)] }
  plan = graph.plan(max_size: 3, max_values: 2)
  expect listing(plan) == [([1], [], [1]), ([0, 2, 3], [1], [3])]
  expect reasons(plan) == [(1, :too_large)] and plan.saving == 14
}

// Node 3 has a count of 4 by itself.
fn three_into_one() -> Graph {
  Graph { node_count: 4, edges: [(0, 3, 3), (1, 3, 2), (2, 3, 1)] }
}

test "a node that's over the limit joins a stage that's within it" {
  plan = three_into_one().plan(max_values: 3)
  expect listing(plan) == [([0, 1, 2, 3], [], [3])] and plan.saving == 6
}

test "each merge has to fit by itself" {
  plan = three_into_one().plan(max_values: 2)
  expect plan.stages.size == 4
  expect reasons(plan)
    == [(0, :too_many_values(3)), (1, :too_many_values(3)), (2, :too_many_values(3))]
}

test "a limit of zero is valid, and a stage in between is the earlier reason" {
  plan = Graph { node_count: 3, edges: [(0, 1, 1), (1, 2, 1), (0, 2, 9)] }.plan(max_values: 0)
  expect plan.stages.size == 3
  expect reasons(plan) == [(0, :too_many_values(2)), (1, :too_many_values(2)), (2, :would_cycle(1))]
}

test "a result has to be a node" {
  graph = Graph { node_count: 2, edges: [(0, 1, 1)] }
  expect graph.plan(results: [0, 2, -1]) fails :dangling_result(1)
  expect graph.plan(results: [0, 2, -1], max_values: 5) fails :dangling_result(1)
  expect graph.plan(results: [each(-1, 1 << 32, Int.min_value())]) fails :dangling_result(0)
  expect "{InvalidInput.dangling_result(1)}" == "result 1 refers to a node that doesn't exist"
}

test "a negative value limit is reported before a bad result" {
  graph = Graph { node_count: 2, edges: [(0, 1, 1)] }
  expect graph.plan(results: [0, 2, -1], max_values: -1) fails :negative_value_limit
  expect "{InvalidInput.negative_value_limit}" == "the value limit is negative"
}

test "a cycle is reported before a fault about values" {
  graph = Graph { node_count: 2, edges: [(0, 1, 1), (1, 0, 1)] }
  expect graph.plan(results: [0, 2, -1]) fails :cyclic([1, 0])
  expect graph.plan(results: [0, 2, -1], max_values: -1) fails :cyclic([1, 0])
}
