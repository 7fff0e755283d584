// Checks what the caller passed in, and puts the nodes in an order that they can run in.

import graph { Graph }
import ../fusion { Edge, InvalidInput, Node }

pub fn check_ranges<Kind>(nodes: [Node<Kind>], edges: [Edge], max_size: Int) fails InvalidInput {
  if max_size < 0 { fail :negative_limit }
  if nodes.find_where(node => node.size < 0) is some(node) { fail :negative_size(node) }
  for index, edge in edges {
    if not (0 <= edge.from < nodes.size and 0 <= edge.to < nodes.size) {
      fail :dangling_edge(index)
    }

    if edge.cost < 0 { fail :negative_cost(index) }
  }
}

// Returns all the nodes, each after those that it waits for.
pub fn run_order(node_count: Size, edges: [Edge]) -> List<u32> fails InvalidInput {
  claim if succeeds { lists_each_once(result, node_count) }
  claim if succeeds {
    every edge in edges { comes_before(result, edge.from, edge.to) }
  }

  waits = edges.map(edge => (edge.to, edge.from))
  dependencies = Graph.from_edges(node_count, waits) else fail :graph_too_large
  order = dependencies.reverse_toposort() catch cycle {
    fail :cyclic(cycle.nodes.reversed().map(node => Int(node)))
  }

  prove every at, edge in edges { comes_before(order, edge.from, edge.to) } by {
    prove waits[at] == (edge.to, edge.from)
    prove dependencies.has_edge(edge.to, u32(edge.from))
    prove is_listed(order, edge.to)
    prove dependencies.all_successors_in(edge.to, order, first_position(order, edge.to))
    prove any i in 0..first_position(order, edge.to) { order[i] == edge.from }
  }

  proof has_no_room_for_repeats(order)
  order
}

// The rest is for proofs.

pub spec fn is_listed(order: [u32], node: Int) -> Bool {
  any item in order { item == node }
}

pub spec fn lists_each_once(order: [u32], count: Int) -> Bool {
  order.size == count
    and order.all_distinct(node => node)
    and every node in 0..count { is_listed(order, node) }
}

pub spec fn comes_before(order: [u32], earlier: Int, later: Int) -> Bool {
  any j in 0..order.size {
    order[j] == later and any i in 0..j { order[i] == earlier }
  }
}

spec fn first_position(order: [u32], node: Int) -> Int {
  claim if is_listed(order, node) { 0 <= result < order.size and order[result] == node }

  order.find_where(item => item == node) else -1
}

// A list of n items that has every number below n can't have any of them twice.
proof fn has_no_room_for_repeats(order: [u32]) {
  require every node in 0..order.size { is_listed(order, node) }
  claim order.all_distinct(node => node)

  pigeonhole_in_range(range_list(0, order.size), node => first_position(order, node), 0, order.size)
}
