// The calls whose work growth.sh measures. Each takes the number of nodes.

import fusion { Edge, Node }
import ./shapes { Shape }
import ./workloads { Workload, with_costs }

// Which edges are the costliest.
pub type Costs = random | longest | earliest | latest | shortest | equal

// With `few`, one node in a hundred can't share a stage with the others. With `distinct`, each node
// has a kind of its own, and all can share.
pub type Kinds = few | distinct

// The edges come with random costs.
fn costed(edges: [Edge], costs: Costs, count: Size) -> List<Edge> {
  edges.map(edge => Edge {
    ..edge,
    cost: match costs {
      :random => edge.cost
      :longest => (edge.to - edge.from).abs()
      :earliest => count - edge.to
      :latest => edge.to
      :shortest => count - (edge.to - edge.from).abs()
      :equal => 1
    },
  })
}

pub fn shaped(shape: Shape, costs: Costs, kinds: Kinds, max_values: Int?, count: Size) -> Int {
  edges = costed(shape.edges(count), costs, count)
  nodes = List.filled_by(count, node => Node<Int> {
    kind: if kinds == :distinct { node } else { Int(node % 100 == 50) },
    size: 1,
  })

  fusion.fuse(
    nodes,
    edges,
    count,
    (a, b) => kinds == :distinct or a == b,
    max_values: max_values,
  ).stages.size
}

// Only the barriers keep nodes apart, and there's one for every 25 nodes.
pub fn barred(shape: Shape, costs: Costs, count: Size) -> Int {
  edges = costed(shape.edges(count), costs, count)
  nodes = List.filled(count, Node { kind: 0, size: 1 })
  barriers = shapes.pick_barriers(edges.size, count / 25)
  fusion.fuse(nodes, edges, count, (_, _) => true, barriers: barriers).stages.size
}

// What keeps a workload's nodes apart. With `barriers(n)`, there's one on the edge from every nth
// node to the next.
pub type Limit = unlimited | size(Int) | values(Int) | barriers(Int)

pub fn everyday(workload: Workload, costs: Costs, limit: Limit, count: Size) -> Int {
  edges = costed(with_costs(workload.edges(count), (at, _) => at * at % 1009), costs, count)
  nodes = List.filled(count, Node { kind: 0, size: 1 })
  max_size = if limit is :size(most) { most } else { count }
  max_values: Int? = if limit is :values(most) { most } else { none }
  barriers = List.filled_by(edges.size, at => at).filter(at => {
    limit is :barriers(gap) and edges[at].from % gap == 0 and edges[at].to == edges[at].from + 1
  })

  fusion.fuse(nodes, edges, max_size, (_, _) => true, [], max_values, barriers).stages.size
}

// Two chains become groups, and then the edge between them is refused again and again, as the other
// nodes join the first group one at a time. Each node has a kind of its own.
pub type Refusal = detour | clash

pub fn retried(refusal: Refusal, count: Size) -> Int {
  length = count / 3
  (end_of_first, start_of_second, end_of_second) = (length - 1, length, 2 * length - 1)
  var edges: List<Edge> = [Edge { from: end_of_first, to: start_of_second, cost: 3 }]
  for to in 1..=end_of_second {
    if to != start_of_second { edges.push(Edge { from: to - 1, to, cost: 4 }) }
  }

  for node in end_of_second + 1..count {
    edges.push(Edge { from: node, to: start_of_second, cost: 1 })
    edges.push(match refusal {
      :detour => Edge { from: end_of_first, to: node, cost: 2 }
      :clash => Edge { from: node, to: 0, cost: 2 }
    })
  }

  nodes = List.filled_by(count, kind => Node<Int> { kind, size: 1 })
  fusion.fuse(
    nodes,
    edges,
    count,
    (a, b) => refusal != :clash or (a, b) != (end_of_first, end_of_second),
  ).stages.size
}

// A chain's last node feeds the other half of the nodes. Those edges are refused for their values,
// and then its group grows back along the chain. Each node has a kind of its own.
pub fn broom(max_values: Int, count: Size) -> Int {
  end_of_chain = count / 2
  var edges = List<Edge>()
  for to in 1..count {
    edges.push(Edge { from: min(to - 1, end_of_chain), to, cost: to })
  }

  nodes = List.filled_by(count, kind => Node<Int> { kind, size: 1 })
  fusion.fuse(nodes, edges, count, (a, b) => a != b, max_values: max_values).stages.size
}
