// The graph of groups, which stays acyclic as they merge.
//
// Two linked groups can merge unless there's a detour, which is a path from one to the other
// through a third. The groups are kept in an order that they can run in, so a search for a detour
// only has to look between its two ends. It stops as soon as both ends have reached one chain.

part proofs/group_graph, proofs/detours

import ../fusion { Edge, after_merge, feeds, has_detour, is_acyclic, leads_to, runs_between }
import ./chains { Chains }
import ./input { are_among, comes_before, lists_each_once, max_count }
import ./order { Order }
import ./paths

// A group's neighbors on one side. All the edges between two groups count as one link, which holds
// the position of the first of them.
type Links = Map<Int, Size>

// After each batch of a group's links, a search looks a few steps further, along a few links at
// each step. So it soon finds a short detour, even between two groups that have very many links.
const batch_size = 64
const look_ahead = 4

// The links in one direction, and the state of the latest search along them.
type Side {
  links: List<Links>,
  is_reached: List<Bool>,
  on_chain: List<Int>,      // The latest group on each chain that any search has reached.
  reached: List<Int> = [],  // The first is where the search began.
  expanded: Size = 0,       // How many of those have had their links followed.
  work: Int = 0,            // How many links that was.
}

internal type GroupGraph {
  forward: Side,
  backward: Side,
  order: Order,
  chains: Chains,
  allowance: Int,  // The chains are found afresh whenever one side's searches have done this much.
  work_left: Int,
  // The links stand for these edges, with the nodes in these groups.
  pub readonly edges: ProofOnly<List<Edge>>,
  pub readonly group_of: ProofOnly<List<Int>>,
}

// A search that finds no detour ends as soon as one side has reached all that it can.
type Outcome = detour(Int) | forward_ended | backward_ended

// Makes a group for each node. Every edge has to lead to a later node in the run order.
internal fn GroupGraph.new(edges: [Edge], run_order: [u32]) -> GroupGraph {
  proved require run_order.size <= max_count, lists_each_once(run_order, run_order.size)
  proved require are_among(edges, run_order.size)
  proved require every edge in edges { comes_before(run_order, edge.from, edge.to) }
  claim never panics
  claim result.is_valid() and result.edges == edges
  claim result.group_of == range_list(0, run_order.size)

  var forward = Side.new(run_order.size), backward = Side.new(run_order.size)
  spec group_of = range_list(0, run_order.size)
  for position, edge in edges {
    invariant forward.is_tidy(run_order.size) and backward.is_tidy(run_order.size)
    invariant are_mirrored(forward.links, backward.links)
    invariant stand_for(forward.links, edges[..position], group_of)

    _ = forward.links[edge.from].get_or_insert(edge.to, position)
    _ = backward.links[edge.to].get_or_insert(edge.from, position)
  }

  allowance = 4 * (run_order.size + edges.size)
  GroupGraph {
    forward,
    backward,
    order: Order.new(run_order),
    chains: Chains.new(run_order.size),
    allowance,
    work_left: allowance,
    edges: proof_only(edges),
    group_of: proof_only(group_of),
  }
}

// The position of the first edge that leads from one group to another.
internal fn GroupGraph.first_edge(self, from: Int, to: Int) -> Int? {
  proved require @is_valid(), @group_of.has(from)
  claim never panics
  claim (result is not none) == @has_link(from, to)
  claim every position, edge in @edges {
    if @group_of.get(edge.from) == from and @group_of.get(edge.to) == to {
      (result == position) == is_first_edge(@edges, @group_of, position)
    }
  }

  @forward.links[from].get(to)
}

// Returns a group that has to run after `from` and before `to`, if there is one.
internal fn GroupGraph.find_detour(edit self, from: Int, to: Int) -> Int? {
  proved require @is_valid(), @has_link(from, to)
  claim @is_valid() and @edges == old @edges and @group_of == old @group_of
  claim never panics
  claim (result is not none) == has_detour(@edges, @group_of, from, to)
  claim if result is some(middle) { @is_detour(from, middle, to) }

  if @search(from, to) is :detour(group) { group } else { none }
}

// Merges two linked groups into `kept`, which is one of them. Returns the first edge of each link
// that now stands for two. If there's a detour, it returns none and merges nothing.
internal fn GroupGraph.try_merge(edit self, from: Int, to: Int, kept: Int) -> List<Size>? {
  require kept == from or kept == to
  proved require @is_valid(), @has_link(from, to)
  claim never panics
  claim @is_valid() and @edges == old @edges
  claim (result is none) == has_detour(@edges, old @group_of, from, to)
  claim if result is some(combined) { keeps_detours(@edges, old @group_of, @group_of, combined) }
  claim @group_of
    == if result is none { old @group_of } else { after_merge(old @group_of, from, to, kept) }

  // One end moves next to the other, and takes along all that has to stay on its side.
  match @search(from, to) {
    :detour(_) => return none
    :forward_ended => {
      spec before = @order
      @order.move_after(@forward.reached, to)
      proof meets_after_forward(@forward, @backward, before, @order, from, to)
    }
    :backward_ended => {
      spec before = @order
      @order.move_before(@backward.reached, from)
      proof meets_after_backward(@forward, @backward, before, @order, from, to)
    }
  }

  combined = @join(from, to, kept)
  proof detours_remain(old self, self, from, to, kept, combined)
  combined
}

// Merges two linked groups that are next to each other in the order.
fn GroupGraph.join(edit self, from: Int, to: Int, kept: Int) -> List<Size> {
  proved require @is_consistent(), @has_link(from, to), kept == from or kept == to
  proved require can_join(@forward.links, @order, from, to), not @has_link(to, from)
  claim never panics
  claim @is_valid()
    and @edges == old @edges
    and @group_of == after_merge(old @group_of, from, to, kept)
  claim lists_combined(result, old @forward.links, from, to)

  absorbed = if kept == from { to } else { from }
  @order.remove(absorbed)
  @chains.merge(kept, absorbed)
  @forward.links[from].swap_remove(to)
  @backward.links[to].swap_remove(from)

  var combined = List<Size>()
  spec unlinked = @forward.links
  move_links(edit @forward.links, edit @backward.links, kept, absorbed, edit combined)
  spec halfway = @forward.links
  spec halfway_back = @backward.links
  move_links(edit @backward.links, edit @forward.links, kept, absorbed, edit combined)
  @group_of = proof_only(after_merge(@group_of, from, to, kept))

  proof both_moves_join(
    old @forward.links,
    unlinked,
    halfway,
    halfway_back,
    @backward.links,
    @forward.links,
    kept,
    absorbed,
  )
  proof chains.survive_merge(old @chains, @chains, @edges, old @group_of, from, to, kept)
  proof still_stand_for(@forward.links, old self, from, to, kept)
  proof still_lead_forward(@forward.links, old @forward.links, @order, old @order, kept, absorbed)
  combined
}

fn move_links(
  edit links: [Links],
  edit opposite: [Links],
  kept: Int,
  absorbed: Int,
  edit combined: List<Size>,
) {
  proved require are_mirrored(links, opposite), 0 <= kept < links.size, 0 <= absorbed < links.size
  proved require kept != absorbed
  claim never panics
  claim are_mirrored(links, opposite)
  claim are_moved(links, old links, kept, absorbed)
  claim every first in old combined { combined.has(first) }
  claim every b: Int {
    if link(old links, kept, b) is some(one) and link(old links, absorbed, b) is some(other) {
      combined.has(min(one, other))
    }
  }

  moved = replace(edit links[absorbed], Map())
  for neighbor, edge in moved {
    invariant every a: Int {
      every b: Int {
        link(links, a, b)
          == if a == absorbed {
            none
          } else if a == kept and not _rest.has(b) {
            earliest(link(old links, kept, b), link(old links, absorbed, b))
          } else {
            link(old links, a, b)
          }
      }
    }

    invariant every a: Int {
      every b: Int {
        link(opposite, b, a)
          == if a == absorbed and _rest.has(b) { moved.get(b) } else { link(links, a, b) }
      }
    }

    invariant every b: Int {
      if link(old links, kept, b) is some(one) and link(old links, absorbed, b) is some(other) {
        _rest.has(b) or combined.has(min(one, other))
      }
    }

    var first = edge
    if links[kept].get(neighbor) is some(other) {
      first = min(edge, other)
      combined.push(first)
    }

    links[kept][neighbor] = first
    opposite[neighbor].swap_remove(absorbed)
    opposite[neighbor][kept] = first
  }
}

// Searches from both ends. The side with less work goes next, so that a group with very many links
// is cheap to test against one with few.
fn GroupGraph.search(edit self, from: Int, to: Int) -> Outcome {
  proved require @is_valid(), @has_link(from, to)
  claim never panics
  claim terminates
  claim @is_valid() and @edges == old @edges and @group_of == old @group_of
  claim identical(@forward.links, old @forward.links)
  claim (result is :detour(_)) == has_detour(@edges, @group_of, from, to)
  claim if result is :detour(middle) { @is_detour(from, middle, to) }
  claim if result is :forward_ended { @forward.has_ended(@backward.links, @order, from, to) }
  claim if result is :backward_ended { @backward.has_ended(@forward.links, @order, to, from) }

  @refresh_chains()
  @forward.restart(from, @chains)
  @backward.restart(to, @chains)
  loop {
    invariant @forward.is_searching(@backward.links, @order, from, to)
    invariant @backward.is_searching(@forward.links, @order, to, from)
    decreases 2 * max_count + 2 - @forward.expanded - @backward.expanded

    proof ending_rules_out_detours(self, from, to)
    forward_work = @forward.work_after_next() else return :forward_ended
    backward_work = @backward.work_after_next() else return :backward_ended
    meeting = if forward_work <= backward_work {
      @forward.expand(@backward, @order, @chains)
    } else {
      @backward.expand(@forward, @order, @chains)
    }

    if meeting is some(group) {
      proof meets_on_detour(self, from, group, to)
      return :detour(group)
    }
  }
}

// Counts the latest search against the allowance, and finds the chains afresh if that's used up.
fn GroupGraph.refresh_chains(edit self) {
  proved require @is_valid()
  claim never panics
  claim terminates
  claim @is_valid()
  claim identical(self, GroupGraph { ..old self, chains: @chains, work_left: @work_left })

  if @forward.work <= @work_left {
    @work_left -= @forward.work
  } else {
    proof links_are_paths(self)
    @chains = Chains.find(@backward.links, @order, @edges, @group_of)
    @work_left = @allowance
  }
}

fn Side.new(group_count: Size) -> Side {
  Side {
    links: List.filled_by(group_count, _ => Links()),
    is_reached: List.filled(group_count, false),
    on_chain: List.filled(group_count, 0),
  }
}

fn Side.restart(edit self, start: Int, chains: Chains) {
  proved require @is_tidy(@links.size), 0 <= start < @links.size, chains.are_for(@links.size)
  claim never panics
  claim identical(@links, old @links) and @is_reached.size == @on_chain.size == @links.size
  claim every is_reached in @is_reached { not is_reached }
  claim @reached == [start] and @expanded == 0 and @work == 0

  for group in @reached { @is_reached[group] = false }
  @reached.clear()
  @reached.push(start)
  @expanded = 0
  @work = 0
  if chains.chain_of[start] is some(chain) { @on_chain[chain] = start }
}

// Returns none if there's no group left to expand.
fn Side.work_after_next(self) -> Int? { @work + @links[try @reached.get(@expanded)].size }

// Follows the next group's links. Returns a group that the other side can reach too, if it meets
// one.
fn Side.expand(edit self, other: Side, order: Order, chains: Chains) -> Int? {
  spec start = (old @reached)[0]
  spec goal = other.reached[0]
  proved require @expanded < @reached.size, @can_search(other, order, chains)
  proved require @is_searching(other.links, order, start, goal)
  claim never panics
  claim identical(@links, old @links) and @is_tidy(@links.size)
  claim if result is none {
    @is_searching(other.links, order, start, goal) and @expanded == old @expanded + 1
  }

  claim (old @reached).is_prefix_of(@reached) and @is_connected()
  claim if result is some(group) { @meets_at(group, other, order, chains) }

  group = @reached[@expanded]
  count = @links[group].size
  var done = 0
  while done < count {
    invariant identical(@links, old @links) and @has_grown_from(old self) and 0 <= done <= count
    invariant @has_marked(other.links, order, start, goal) and @is_connected()
    invariant @expanded == old @expanded and @work == old @work + done
    invariant @has_followed(group, 0, done, order, start, goal)
    decreases count - done

    end = min(done + batch_size, count)
    @work += end - done
    if @follow(group, done, end, other, order, chains) is some(meeting) { return meeting }
    done = end
    if done == count { break }
    for _ in 0..look_ahead {
      invariant identical(@links, old @links) and @has_grown_from(old self)
      invariant @has_marked(other.links, order, start, goal) and @is_connected()
      invariant @expanded == old @expanded and @work == old @work + done
      invariant @has_followed(group, 0, done, order, start, goal)

      newest = @reached[@reached.size - 1]
      few = min(@links[newest].size, look_ahead)
      if @follow(newest, 0, few, other, order, chains) is some(meeting) { return meeting }
    }
  }

  @expanded += 1
  none
}

// Follows a group's links at the positions in `first..end`, unless it meets the other side first.
fn Side.follow(
  edit self,
  group: Int,
  first: Int,
  end: Int,
  other: Side,
  order: Order,
  chains: Chains,
) -> Int? {
  spec start = (old @reached)[0]
  spec goal = other.reached[0]
  proved require @reached.has(group), @can_search(other, order, chains)
  proved require @has_marked(other.links, order, start, goal), @is_connected()
  proved require 0 <= first <= end <= @links[group].size
  claim never panics
  claim identical(@links, old @links) and @is_tidy(@links.size)
  claim @expanded == old @expanded and @work == old @work
  claim @has_grown_from(old self)
    and @is_connected()
    and @has_marked(other.links, order, start, goal)
  claim if result is none { @has_followed(group, first, end, order, start, goal) }
  claim if result is some(meeting) { @meets_at(meeting, other, order, chains) }

  links = @links[group]
  for at in first..end {
    invariant @has_marked(other.links, order, start, goal) and @has_grown_from(old self)
    invariant @is_connected() and @has_followed(group, first, at, order, start, goal)

    neighbor = links.key_at(at)
    if @is_reached[neighbor] or not order.is_between(neighbor, @reached[0], other.reached[0]) {
      continue
    }

    // The second test finds a short detour at once, even if both ends have very many links.
    if other.is_reached[neighbor] or other.links[other.reached[0]].has(neighbor) { return neighbor }
    if chains.chain_of[neighbor] is some(chain) {
      // This may be left over from an earlier search, or from before the chains were last found.
      far = other.on_chain[chain]
      is_current =
        (other.is_reached[far] or far == other.reached[0]) and chains.chain_of[far] == chain
      if is_current and order.is_between(neighbor, @reached[0], far) { return neighbor }
      @on_chain[chain] = neighbor
    }

    @is_reached[neighbor] = true
    @reached.push(neighbor)
  }

  none
}

// Callers' proofs use these definitions.

// The links are those of the edges, and each leads to a later group. So there's no cycle.
internal spec fn GroupGraph.is_valid(self) -> Bool {
  opaque
  @is_consistent() and lead_forward(@forward.links, @order)
}

internal spec fn GroupGraph.has_link(self, from: Int, to: Int) -> Bool {
  link(@forward.links, from, to) is not none
}

internal spec fn GroupGraph.is_detour(self, from: Int, middle: Int, to: Int) -> Bool {
  @group_of.get(middle) == middle and runs_between(@edges, @group_of, from, middle, to)
}

internal spec fn GroupGraph.is_for(self, edges: [Edge], group_of: [Int]) -> Bool {
  @is_valid() and @edges == edges and @group_of == group_of
}

// The edge leads from one group to another, and no earlier edge leads between the same two.
internal spec fn is_first_edge(edges: [Edge], group_of: [Int], position: Int) -> Bool {
  edges.get(position) is some(edge)
    and group_of.get(edge.from) != group_of.get(edge.to)
    and every i in 0..position {
      group_of.get(edges[i].from) != group_of.get(edge.from)
        or group_of.get(edges[i].to) != group_of.get(edge.to)
    }
}

// A link that had a detour before a merge still has one after it, unless its first edge is listed.
internal spec fn keeps_detours(edges: [Edge], before: [Int], after: [Int], listed: [Int]) -> Bool {
  every position, edge in edges {
    if is_first_edge(edges, after, position) and is_bypassed(edge, edges, before) {
      is_bypassed(edge, edges, after) or listed.has(position)
    }
  }
}

internal spec fn is_bypassed(edge: Edge, edges: [Edge], group_of: [Int]) -> Bool {
  group_of.get(edge.from) is some(from)
    and group_of.get(edge.to) is some(to)
    and has_detour(edges, group_of, from, to)
}

// These edges have groups in place of nodes.
internal proof fn has_no_cycle(graph: GroupGraph, handoffs: [Edge]) {
  require graph.is_valid(), every edge in handoffs { graph.has_link(edge.from, edge.to) }
  require are_among(handoffs, max_count)
  claim is_acyclic(handoffs)

  input.rules_out_cycles(handoffs, group => graph.order.place(group))
}

// Each group has the number of one of its nodes.
internal proof fn names_groups(graph: GroupGraph) {
  require graph.is_valid()
  claim every group in graph.group_of { graph.group_of.get(group) == group }
}

internal proof fn links_edge(graph: GroupGraph, edge: Edge) {
  require graph.is_valid(), graph.edges.has(edge)
  claim graph.group_of.get(edge.from) is some(from)
    and graph.group_of.get(edge.to) is some(to)
    and (from == to or graph.has_link(from, to))
}
