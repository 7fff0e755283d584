// Worked cases for the values that stages read and write.

import fusion { Edge, InvalidInput, Node, Plan }

// Each node has size 1, and each edge is (from, to, cost). A host can't share a stage.
data Graph { node_count: Size, edges: List<(Int, Int, Int)>, hosts: List<Int> = [] }

fn Graph.plan(self, results: [Int] = []) -> Plan {
  nodes = List.filled_by(@node_count, node => Node { kind: @hosts.has(node), size: 1 })
  edges = @edges.map(((from, to, cost)) => Edge { from, to, cost })
  fusion.fuse(nodes, edges, 100, (a, b) => not a and not b, results)
}

// Each stage's nodes, reads and writes.
fn listing(plan: Plan) -> List<(List<Int>, List<Int>, List<Int>)> {
  plan.stages.map(stage => (stage.nodes, stage.reads, stage.writes))
}

test "a value is listed once, however many edges carry it" {
  graph = Graph {
    node_count: 4,
    edges: [(0, 1, 1), (0, 2, 1), (0, 2, 1), (1, 2, 5), (2, 3, 5)],
    hosts: [0],
  }

  plan = graph.plan(results: [1, 1])
  expect listing(plan) == [([0], [], [0]), ([1, 2, 3], [0], [1, 3])]
  expect plan.stages[1].inputs == [0, 1, 2] and plan.saving == 10
}

test "a node with no edges is a result" {
  expect listing(Graph { node_count: 1, edges: [] }.plan()) == [([0], [], [0])]
}

test "a result has to be a node" {
  graph = Graph { node_count: 2, edges: [(0, 1, 1)] }
  expect graph.plan(results: [0, 2, -1]) fails :dangling_result(1)
  expect graph.plan(results: [each(-1, 1 << 32, Int.min_value())]) fails :dangling_result(0)
  expect "{InvalidInput.dangling_result(1)}" == "result 1 refers to a node that doesn't exist"
}

test "a cycle is reported before a fault about values" {
  graph = Graph { node_count: 2, edges: [(0, 1, 1), (1, 0, 1)] }
  expect graph.plan(results: [0, 2, -1]) fails :cyclic([1, 0])
}
