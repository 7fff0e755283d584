// Checks what the caller passed in, and puts the nodes in an order that they can run in.

import ../fusion {
  Edge, InvalidInput, Node, are_barriers_in_range, are_in_range, are_values_in_range, has_edge,
  is_acyclic, is_cycle, is_first_fault,
}

// The most nodes or edges that a graph may have. An Order has enough labels for this many items.
internal const max_count = 1 << 30

internal fn check_ranges<Kind>(nodes: [Node<Kind>], edges: [Edge], max_size: Int)
    fails InvalidInput {
  claim succeeds == are_in_range(nodes, edges, max_size)
  claim if fails fault { is_first_fault(fault, nodes, edges, max_size) }

  if max_size < 0 { fail :negative_limit }
  if nodes.find_where(node => node.size < 0) is some(node) { fail :negative_size(node) }
  for index, edge in edges {
    if not (0 <= edge.from < nodes.size and 0 <= edge.to < nodes.size) {
      fail :dangling_edge(index)
    }

    if edge.cost < 0 { fail :negative_cost(index) }
  }

  if nodes.size > max_count or edges.size > max_count { fail :graph_too_large }
}

internal fn check_values(node_count: Int, results: [Int], max_values: Int?) fails InvalidInput {
  claim succeeds == are_values_in_range(node_count, results, max_values)

  if max_values is some(most) and most < 0 { fail :negative_value_limit }
  if results.find_where(node => not (0 <= node < node_count)) is some(at) {
    fail :dangling_result(at)
  }
}

internal fn check_barriers(edge_count: Int, barriers: [Int]) fails InvalidInput {
  claim succeeds == are_barriers_in_range(edge_count, barriers)

  if barriers.find_where(edge => not (0 <= edge < edge_count)) is some(at) {
    fail :dangling_barrier(at)
  }
}

// Where a node is in the search for a run order. The numbers are positions in those lists.
type Visit = unseen | on_path(Int) | in_order(Int)

// Returns all the nodes, each after those that it waits for. The graph library has the same search,
// but it doesn't claim that the cycle it reports is real.
internal fn run_order(node_count: Size, edges: [Edge]) -> List<u32> fails InvalidInput {
  proved require node_count <= max_count, are_among(edges, node_count)
  claim if succeeds { lists_each_once(result, node_count) }
  claim if succeeds {
    every edge in edges { comes_before(result, edge.from, edge.to) }
  }

  claim if fails fault { fault is :cyclic(cycle) and is_cycle(cycle, edges) }
  claim never panics
  claim terminates

  sources = list_sources(node_count, edges)
  var order = List<u32>(), visits = List.filled(node_count, Visit.unseen)
  var path = List<Int>()                  // Each of these nodes waits for the next.
  var ready = List.filled(node_count, 0)  // How many of a node's sources are known to be in order.
  for root in 0..node_count {
    invariant path.is_empty() and visits.size == node_count
    invariant are_located(visits, path, order), are_ready(visits, sources, ready)
    invariant every done in 0..root { visits[done] is :in_order(_) }

    if visits[root] is not :unseen { continue }
    visits[root] = :on_path(0)
    path.push(root)
    while path.last() is some(node) {
      invariant visits.size == node_count
      invariant are_located(visits, path, order), are_ready(visits, sources, ready)
      invariant every done in 0..=root { visits[done] is not :unseen }
      invariant every i in 1..path.size { has_edge(edges, path[i], path[i - 1]) }
      decreases (
        visits.count(visit => visit is :unseen),
        path.size,
        if path.last() is some(top) { sources[top].size - ready[top] } else { 0 },
      )

      source = sources[node].get(ready[node]) else {
        visits[node] = :in_order(order.size)
        order.push(u32(node))
        _ = path.pop()
        continue
      }

      match visits[source] {
        :in_order(_) => ready[node] += 1
        :on_path(start) => fail :cyclic(path[start..].reversed())
        :unseen => {
          visits[source] = :on_path(path.size)
          path.push(source)
        }
      }
    }
  }

  order
}

// Returns the nodes that each one waits for.
fn list_sources(node_count: Size, edges: [Edge]) -> List<List<Int>> {
  proved require are_among(edges, node_count)
  claim result.size == node_count
  claim every edge in edges { result[edge.to].has(edge.from) }
  claim every node, sources in result {
    every source in sources { 0 <= source < node_count and has_edge(edges, source, node) }
  }

  claim never panics

  var sources = List.filled(node_count, List<Int>())
  for edge in edges { sources[edge.to].push(edge.from) }
  sources
}

// The rest is for proofs.

internal spec fn are_among(edges: [Edge], node_count: Int) -> Bool {
  every edge in edges { 0 <= edge.from < node_count and 0 <= edge.to < node_count }
}

internal spec fn is_listed(order: [u32], node: Int) -> Bool {
  any item in order { item == node }
}

internal spec fn lists_each_once(order: [u32], count: Int) -> Bool {
  order.size == count
    and order.all_distinct(node => node)
    and (every node in order { node < count })
    and every node in 0..count { is_listed(order, node) }
}

internal spec fn comes_before(order: [u32], earlier: Int, later: Int) -> Bool {
  any j in 0..order.size {
    order[j] == later and any i in 0..j { order[i] == earlier }
  }
}

// The visits say just which nodes are in the two lists, and where.
spec fn are_located(visits: [Visit], path: [Int], order: [u32]) -> Bool {
  order.size == visits.count(visit => visit is :in_order(_))
    and path.size == visits.count(visit => visit is :on_path(_))
    and (every i, node in path { visits.get(node) is some(:on_path(at)) and at == i })
    and (every i, node in order { visits.get(node) is some(:in_order(at)) and at == i })
    and every node, visit in visits {
      match visit {
        :unseen => true
        :on_path(at) => 0 <= at < path.size and path[at] == node
        :in_order(at) => 0 <= at < order.size and order[at] == node
      }
    }
}

// The sources that are counted as ready are in the order. Once a node is too, that's all of its
// sources, and they're ahead of it.
spec fn are_ready(visits: [Visit], sources: [List<Int>], ready: [Int]) -> Bool {
  visits.size == sources.size == ready.size and every node, count in ready {
    0 <= count <= sources[node].size
      and (visits[node] is not :in_order(_) or count == sources[node].size)
      and every i in 0..count {
        visits.get(sources[node][i]) is some(:in_order(earlier))
          and if visits[node] is :in_order(later) { earlier < later } else { true }
      }
  }
}

// A graph has no cycle if its nodes have times that rise along every edge.
internal proof fn rules_out_cycles(edges: [Edge], time: fn(Int) -> Int) {
  require every edge in edges { time(edge.from) < time(edge.to) }
  claim is_acyclic(edges)

  prove every cycle: List<Int> { not is_cycle(cycle, edges) } by {
    if is_cycle(cycle, edges) {
      prove every i in 0..cycle.size { time(cycle[0]) <= time(cycle[i]) }
    }
  }
}

internal proof fn ordered_graph_is_acyclic(edges: [Edge], order: [u32]) {
  require order.all_distinct(node => node)
  require every edge in edges { comes_before(order, edge.from, edge.to) }
  claim is_acyclic(edges)

  rules_out_cycles(edges, node => order.find_where(item => item == node) else -1)
}
