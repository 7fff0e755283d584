// The graph of groups, which stays acyclic as they merge.
//
// Two linked groups can merge unless there's a detour, which is a path from one to the other
// through a third. This module keeps the links, the order and the chains in step through each
// merge.

part proofs/group_graph, proofs/detours

import ../fusion { Edge, after_merge, feeds, has_detour, is_acyclic, leads_to, runs_between }
import ./chains { Chains }
import ./input { are_among, comes_before, lists_each_once, max_count }
import ./links { Links, Neighbors, are_joined, link, lists_combined, stand_for }
import ./order { Order }
import ./paths
import ./search { Outcome, Search, Side, lead_forward }

internal type GroupGraph {
  links: Links,
  order: Order,  // The groups, in an order that they can run in.
  chains: Chains,
  search: Search,
  // The links stand for these edges, with the nodes in these groups.
  pub readonly edges: ProofOnly<List<Edge>>,
  pub readonly group_of: ProofOnly<List<Int>>,
}

// Makes a group for each node. Every edge has to lead to a later node in the run order.
internal fn GroupGraph.new(edges: [Edge], run_order: [u32]) -> GroupGraph {
  proved require run_order.size <= max_count, lists_each_once(run_order, run_order.size)
  proved require are_among(edges, run_order.size)
  proved require every edge in edges { comes_before(run_order, edge.from, edge.to) }
  claim never panics
  claim result.is_valid() and result.edges == edges
  claim result.group_of == range_list(0, run_order.size)

  GroupGraph {
    links: Links.new(run_order.size, edges),
    order: Order.new(run_order),
    chains: Chains.new(run_order.size, chains.allowance_for(run_order.size, edges.size)),
    search: Search.new(run_order.size),
    edges: proof_only(edges),
    group_of: proof_only(range_list(0, run_order.size)),
  }
}

// The position of the first edge that leads from one group to another.
internal fn GroupGraph.first_edge(self, from: Int, to: Int) -> Int? {
  proved require @is_valid(), @group_of.has(from)
  claim never panics
  claim (result is not none) == @has_link(from, to)
  claim every position, edge in @edges {
    if @group_of.get(edge.from) == from and @group_of.get(edge.to) == to {
      (result == position) == is_first_edge(@edges, @group_of, position)
    }
  }

  @links.forward[from].get(to)
}

// Returns a group that has to run after `from` and before `to`, if there is one.
internal fn GroupGraph.find_detour(edit self, from: Int, to: Int) -> Int? {
  proved require @is_valid(), @has_link(from, to)
  claim @is_valid() and @edges == old @edges and @group_of == old @group_of
  claim never panics
  claim (result is not none) == has_detour(@edges, @group_of, from, to)
  claim if result is some(middle) { @is_detour(from, middle, to) }

  if @search_between(from, to) is :detour(group) { group } else { none }
}

// Merges two linked groups into `kept`, which is one of them. Returns the first edge of each link
// that now stands for two. If there's a detour, it returns none and merges nothing.
internal fn GroupGraph.try_merge(edit self, from: Int, to: Int, kept: Int) -> List<Size>? {
  require kept == from or kept == to
  proved require @is_valid(), @has_link(from, to)
  claim never panics
  claim @is_valid() and @edges == old @edges
  claim (result is none) == has_detour(@edges, old @group_of, from, to)
  claim if result is some(combined) { keeps_detours(@edges, old @group_of, @group_of, combined) }
  claim @group_of
    == if result is none { old @group_of } else { after_merge(old @group_of, from, to, kept) }

  // One end moves next to the other, and takes along all that has to stay on its side.
  match @search_between(from, to) {
    :detour(_) => return none
    :forward_ended => {
      spec before = @order
      @order.move_after(@search.forward.reached, to)
      proof meets_after_forward(@search.forward, @links, before, @order, from, to)
    }
    :backward_ended => {
      spec before = @order
      @order.move_before(@search.backward.reached, from)
      proof meets_after_backward(@search.backward, @links, before, @order, from, to)
    }
  }

  combined = @join(from, to, kept)
  proof detours_remain(old self, self, from, to, kept, combined)
  combined
}

// Merges two linked groups that are next to each other in the order.
fn GroupGraph.join(edit self, from: Int, to: Int, kept: Int) -> List<Size> {
  proved require @is_consistent(), @has_link(from, to), kept == from or kept == to
  proved require can_join(@links.forward, @order, from, to), not @has_link(to, from)
  claim never panics
  claim @is_valid()
    and @edges == old @edges
    and @group_of == after_merge(old @group_of, from, to, kept)
  claim lists_combined(result, old @links.forward, from, to)

  absorbed = if kept == from { to } else { from }
  @order.remove(absorbed)
  @chains.merge(kept, absorbed)
  combined = @links.join(from, to, kept)
  @group_of = proof_only(after_merge(@group_of, from, to, kept))

  proof chains.survive_merge(old @chains, @chains, @edges, old @group_of, from, to, kept)
  proof still_stand_for(@links.forward, old self, from, to, kept)
  proof still_lead_forward(@links.forward, old @links.forward, @order, old @order, kept, absorbed)
  combined
}

fn GroupGraph.search_between(edit self, from: Int, to: Int) -> Outcome {
  proved require @is_valid(), @has_link(from, to)
  claim never panics
  claim terminates
  claim @is_valid() and @edges == old @edges and @group_of == old @group_of
  claim identical(@links, old @links)
  claim (result is :detour(_)) == has_detour(@edges, @group_of, from, to)
  claim if result is :detour(middle) { @is_detour(from, middle, to) }
  claim if result is :forward_ended { @has_ended_forward(from, to) }
  claim if result is :backward_ended { @has_ended_backward(from, to) }

  // A search is paid for when the next begins, so that any new chains take in the merge it led to.
  proof links_are_paths(self)
  @chains.pay_for(@search.work(), @links.backward, @order, @edges, @group_of)

  outcome = @search.run(from, to, @links, @order, @chains)
  proof if outcome is :detour(middle) {
    meets_on_detour(self, from, middle, to)
  } else {
    ending_rules_out_detours(self, from, to)
  }

  outcome
}

// Callers' proofs use these definitions.

// The links are those of the edges, and each leads to a later group. So there's no cycle.
internal spec fn GroupGraph.is_valid(self) -> Bool {
  opaque
  @is_consistent() and lead_forward(@links.forward, @order)
}

internal spec fn GroupGraph.has_link(self, from: Int, to: Int) -> Bool { @links.has(from, to) }

internal spec fn GroupGraph.is_detour(self, from: Int, middle: Int, to: Int) -> Bool {
  @group_of.get(middle) == middle and runs_between(@edges, @group_of, from, middle, to)
}

internal spec fn GroupGraph.is_for(self, edges: [Edge], group_of: [Int]) -> Bool {
  @is_valid() and @edges == edges and @group_of == group_of
}

// The edge leads from one group to another, and no earlier edge leads between the same two.
internal spec fn is_first_edge(edges: [Edge], group_of: [Int], position: Int) -> Bool {
  edges.get(position) is some(edge)
    and group_of.get(edge.from) != group_of.get(edge.to)
    and every i in 0..position {
      group_of.get(edges[i].from) != group_of.get(edge.from)
        or group_of.get(edges[i].to) != group_of.get(edge.to)
    }
}

// A link that had a detour before a merge still has one after it, unless its first edge is listed.
internal spec fn keeps_detours(edges: [Edge], before: [Int], after: [Int], listed: [Int]) -> Bool {
  every position, edge in edges {
    if is_first_edge(edges, after, position) and is_bypassed(edge, edges, before) {
      is_bypassed(edge, edges, after) or listed.has(position)
    }
  }
}

internal spec fn is_bypassed(edge: Edge, edges: [Edge], group_of: [Int]) -> Bool {
  group_of.get(edge.from) is some(from)
    and group_of.get(edge.to) is some(to)
    and has_detour(edges, group_of, from, to)
}

// These edges have groups in place of nodes.
internal proof fn has_no_cycle(graph: GroupGraph, handoffs: [Edge]) {
  require graph.is_valid(), every edge in handoffs { graph.has_link(edge.from, edge.to) }
  require are_among(handoffs, max_count)
  claim is_acyclic(handoffs)

  input.rules_out_cycles(handoffs, group => graph.order.place(group))
}

// Each group has the number of one of its nodes.
internal proof fn names_groups(graph: GroupGraph) {
  require graph.is_valid()
  claim every group in graph.group_of { graph.group_of.get(group) == group }
}

internal proof fn links_edge(graph: GroupGraph, edge: Edge) {
  require graph.is_valid(), graph.edges.has(edge)
  claim graph.group_of.get(edge.from) is some(from)
    and graph.group_of.get(edge.to) is some(to)
    and (from == to or graph.has_link(from, to))
}
