// Worked cases for the values that stages read and write, and for the limit on them.

import fusion { Edge, InvalidInput, Node, Plan, Reason }

// Each node has size 1, and each edge is (from, to, cost). A host can't share a stage.
data Graph { node_count: Size, edges: List<(Int, Int, Int)>, hosts: List<Int> = [] }

fn Graph.plan(self, results: [Int] = [], max_values: Int? = none, max_size: Int = 100) -> Plan {
  nodes = List.filled_by(@node_count, node => Node { kind: @hosts.has(node), size: 1 })
  edges = @edges.map(((from, to, cost)) => Edge { from, to, cost })
  fusion.fuse(nodes, edges, max_size, (a, b) => not a and not b, results, max_values)
}

// Each stage's nodes, reads and writes.
fn listing(plan: Plan) -> List<(List<Int>, List<Int>, List<Int>)> {
  plan.stages.map(stage => (stage.nodes, stage.reads, stage.writes))
}

fn reasons(plan: Plan) -> List<Reason> { plan.unfused.map(left => left.reason) }

test "a value is listed once, however many edges carry it" {
  graph = Graph {
    node_count: 4,
    edges: [(0, 1, 1), (0, 2, 1), (0, 2, 1), (1, 2, 5), (2, 3, 5)],
    hosts: [0],
  }

  plan = graph.plan(results: [1, 1])
  expect listing(plan) == [([0], [], [0]), ([1, 2, 3], [0], [1, 3])]
  expect plan.stages[1].inputs == [0, 1, 2] and plan.saving == 10
}

test "a node with no edges is a result" {
  expect listing(Graph { node_count: 1, edges: [] }.plan()) == [([0], [], [0])]
}

fn fed_by_hosts() -> Graph {
  Graph { node_count: 5, edges: [(0, 3, 1), (1, 3, 1), (2, 4, 1), (3, 4, 9)], hosts: [0, 1, 2] }
}

test "a stage's count may equal the limit" {
  plan = fed_by_hosts().plan(max_values: each(4, Int.max_value()))
  expect listing(plan)[3] == ([3, 4], [0, 1, 2], [4]) and plan.saving == 9
}

test "a merge that would be over the limit is refused" {
  plan = fed_by_hosts().plan(max_values: 3)
  expect plan.stages.size == 5 and reasons(plan)[3] == :too_many_values(4)
}

test "a result counts even if only its own stage uses it" {
  plan = fed_by_hosts().plan(results: [3], max_values: 4)
  expect plan.stages.size == 5
  expect reasons(plan)
    == [:incompatible(0, 3), :incompatible(1, 3), :incompatible(2, 4), :too_many_values(5)]
  expect "{reasons(plan)[3]}"
    == "the merged stage's value count would be 5, which is over the limit"
}

test "once its count has fallen, a refused edge goes ahead of cheaper ones" {
  graph = Graph { node_count: 4, edges: [(0, 2, 5), (1, 3, 1), (2, 3, 9)] }
  plan = graph.plan(max_values: 2, max_size: 3)
  expect listing(plan) == [([1], [], [1]), ([0, 2, 3], [1], [3])]
  expect plan.unfused[0].edge == 1 and reasons(plan) == [:too_large] and plan.saving == 14
}

// Node 3 has a count of 4 by itself.
fn three_into_one() -> Graph {
  Graph { node_count: 4, edges: [(0, 3, 3), (1, 3, 2), (2, 3, 1)] }
}

test "a node that's over the limit joins a stage that's within it" {
  plan = three_into_one().plan(max_values: 3)
  expect listing(plan) == [([0, 1, 2, 3], [], [3])] and plan.saving == 6
}

test "each merge has to fit by itself" {
  plan = three_into_one().plan(max_values: 2)
  expect plan.stages.size == 4 and reasons(plan) == List.filled(3, Reason.too_many_values(3))
}

test "a limit of zero is valid, and a stage in between is the earlier reason" {
  plan = Graph { node_count: 3, edges: [(0, 1, 1), (1, 2, 1), (0, 2, 9)] }.plan(max_values: 0)
  expect plan.stages.size == 3
  expect reasons(plan) == [:too_many_values(2), :too_many_values(2), :would_cycle(1)]
}

test "a result has to be a node" {
  graph = Graph { node_count: 2, edges: [(0, 1, 1)] }
  expect graph.plan(results: [0, 2, -1]) fails :dangling_result(1)
  expect graph.plan(results: [0, 2, -1], max_values: 5) fails :dangling_result(1)
  expect graph.plan(results: [each(-1, 1 << 32, Int.min_value())]) fails :dangling_result(0)
  expect "{InvalidInput.dangling_result(1)}" == "result 1 refers to a node that doesn't exist"
}

test "a negative value limit is reported before a bad result" {
  graph = Graph { node_count: 2, edges: [(0, 1, 1)] }
  expect graph.plan(results: [0, 2, -1], max_values: -1) fails :negative_value_limit
  expect "{InvalidInput.negative_value_limit}" == "the value limit is negative"
}

test "a cycle is reported before a fault about values" {
  graph = Graph { node_count: 2, edges: [(0, 1, 1), (1, 0, 1)] }
  expect graph.plan(results: [0, 2, -1]) fails :cyclic([1, 0])
  expect graph.plan(results: [0, 2, -1], max_values: -1) fails :cyclic([1, 0])
}
