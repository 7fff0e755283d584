// Short ways for tests to write a graph and to read a plan.

import fusion { Edge, Node, Plan, Reason }

pub fn sized(sizes: [Int]) -> List<Node<Int>> { sizes.map(size => Node { kind: 0, size }) }

pub fn edge(from: Int, to: Int, cost: Int = 1) -> Edge { Edge { from, to, cost } }

// Each node has size 1, and each edge is (from, to, cost). A host can't share a stage, and all the
// other nodes can.
pub data Graph { node_count: Size, edges: List<(Int, Int, Int)>, hosts: List<Int> = [] }

pub fn Graph.plan(
  self,
  max_size: Int = 100,
  results: [Int] = [],
  max_values: Int? = none,
  barriers: [Int] = [],
) -> Plan {
  nodes = List.filled_by(@node_count, node => Node { kind: @hosts.has(node), size: 1 })
  edges = @edges.map(((from, to, cost)) => Edge { from, to, cost })
  fusion.fuse(nodes, edges, max_size, (a, b) => not a and not b, results, max_values, barriers)
}

// Each stage's nodes.
pub fn members(plan: Plan) -> List<List<Int>> { plan.stages.map(stage => stage.nodes) }

// Each stage's nodes, reads and writes.
pub fn listing(plan: Plan) -> List<(List<Int>, List<Int>, List<Int>)> {
  plan.stages.map(stage => (stage.nodes, stage.reads, stage.writes))
}

// Each unfused edge, with its reason.
pub fn reasons(plan: Plan) -> List<(Int, Reason)> {
  plan.unfused.map(left => (left.edge, left.reason))
}
