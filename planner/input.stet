// Checks what the caller passed in, and puts the nodes in an order that they can run in.

import graph { Graph }
import ../fusion { Edge, InvalidInput, Node }

pub fn check_ranges<Kind>(nodes: [Node<Kind>], edges: [Edge], max_size: Int) fails InvalidInput {
  if max_size < 0 { fail :negative_limit }
  if nodes.find_where(node => node.size < 0) is some(node) { fail :negative_size(node) }
  for index, edge in edges {
    if not (0 <= edge.from < nodes.size and 0 <= edge.to < nodes.size) {
      fail :dangling_edge(index)
    }

    if edge.cost < 0 { fail :negative_cost(index) }
  }
}

// Returns all the nodes, each after those that it waits for.
pub fn run_order(node_count: Size, edges: [Edge]) -> List<u32> fails InvalidInput {
  waits = edges.map(edge => (edge.to, edge.from))
  dependencies = Graph.from_edges(node_count, waits) else fail :graph_too_large
  dependencies.reverse_toposort() catch cycle {
    fail :cyclic(cycle.nodes.reversed().map(node => Int(node)))
  }
}
