// The calls whose work growth.sh measures. Each takes the number of nodes.

import fusion { Edge, Node }
import ./shapes { Costs, Shape }

// With `few`, one node in a hundred can't share a stage with the others. With `distinct`, each node
// has a kind of its own, and all can share.
pub type Kinds = same | few | distinct

// What keeps nodes apart, besides their kinds.
pub type Limit =
  | unlimited
  | size(Int)
  | values(Int)
  | spaced_barriers(Int)  // There's one on the edge from every nth node to the next.
  | random_barriers(Int)  // There's one for every n nodes, on any edge.

pub fn shaped(shape: Shape, costs: Costs, kinds: Kinds, limit: Limit, count: Size) -> Int {
  edges = shape.edges(count, costs)
  nodes = List.filled_by(count, node => Node<Int> { kind: kinds.of_node(node), size: 1 })
  max_size = if limit is :size(most) { most } else { count }
  max_values: Int? = if limit is :values(most) { most } else { none }
  barriers = limit.barriers(edges, count)
  plan = fusion.fuse(
    nodes,
    edges,
    max_size,
    (a, b) => kinds == :distinct or a == b,
    [],
    max_values,
    barriers,
  )
  plan.stages.size
}

fn Kinds.of_node(self, node: Int) -> Int {
  match self {
    :same => 0
    :few => Int(node % 100 == 50)
    :distinct => node
  }
}

fn Limit.barriers(self, edges: [Edge], node_count: Size) -> List<Int> {
  match self {
    :unlimited | :size(_) | :values(_) => []
    :spaced_barriers(gap) => List
      .filled_by(edges.size, at => at)
      .filter(at => edges[at].from % gap == 0 and edges[at].to == edges[at].from + 1)
    :random_barriers(gap) => shapes.pick_barriers(edges.size, node_count / gap)
  }
}

// Two chains become groups, and then the edge between them is refused again and again, as the other
// nodes join the first group one at a time. Each node has a kind of its own.
pub type Refusal = detour | clash

pub fn retried(refusal: Refusal, count: Size) -> Int {
  length = count / 3
  (end_of_first, start_of_second, end_of_second) = (length - 1, length, 2 * length - 1)
  var edges: List<Edge> = [Edge { from: end_of_first, to: start_of_second, cost: 3 }]
  for to in 1..=end_of_second {
    if to != start_of_second { edges.push(Edge { from: to - 1, to, cost: 4 }) }
  }

  for node in end_of_second + 1..count {
    edges.push(Edge { from: node, to: start_of_second, cost: 1 })
    edges.push(match refusal {
      :detour => Edge { from: end_of_first, to: node, cost: 2 }
      :clash => Edge { from: node, to: 0, cost: 2 }
    })
  }

  nodes = List.filled_by(count, kind => Node<Int> { kind, size: 1 })
  fusion.fuse(
    nodes,
    edges,
    count,
    (a, b) => refusal != :clash or (a, b) != (end_of_first, end_of_second),
  ).stages.size
}
