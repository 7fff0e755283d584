// Remembers long paths through the groups, so that a search needn't walk them again for each edge.
//
// A chain is a set of groups that lie along one path. Of any two, the earlier leads to the later,
// and that stays true as groups merge. Finding the chains takes a pass over the whole graph, so
// it's only done once the searches have cost several times that, and then again whenever they have.

import ../fusion { Edge, after_merge, leads_to }
import ./input { max_count }
import ./links { Neighbors }
import ./order { Order }
import ./paths

// The searches may cost as much as this many passes over the graph before the chains are found.
const passes_allowed = 4

internal type Chains {
  pub readonly chain_of: List<u32?>,
  allowance: Int,  // How much work the searches may do between one finding and the next.
  work_left: Int,
}

// Returns how much work a graph's searches may do before its chains are found.
internal fn allowance_for(node_count: Size, edge_count: Size) -> Int {
  passes_allowed * (node_count + edge_count)
}

// No group is on a chain at first.
internal fn Chains.new(group_count: Size, allowance: Int) -> Chains {
  Chains { chain_of: List<u32?>.filled(group_count, none), allowance, work_left: allowance }
}

// Counts a search's work against the allowance, and finds the chains afresh if that's used up.
internal fn Chains.pay_for(
  edit self,
  work: Int,
  sources: [Neighbors],
  order: Order,
  edges: ProofOnly<List<Edge>>,
  group_of: ProofOnly<List<Int>>,
) {
  proved require sources.size == group_of.size == order.capacity(), sources.size <= max_count
  proved require are_sources(sources, edges, group_of), work >= 0
  proved require @are_for(sources.size), @are_true(edges, group_of)
  claim never panics
  claim terminates
  claim @are_for(sources.size) and @are_true(edges, group_of)

  if work <= @work_left {
    @work_left -= work
  } else {
    self = Chains.find(sources, order, @allowance, edges, group_of)
  }
}

// Cuts the groups into chains, starting with the longest path. `sources` has the groups that each
// one waits for.
fn Chains.find(
  sources: [Neighbors],
  order: Order,
  allowance: Int,
  edges: ProofOnly<List<Edge>>,
  group_of: ProofOnly<List<Int>>,
) -> Chains {
  proved require sources.size == group_of.size == order.capacity(), sources.size <= max_count
  proved require are_sources(sources, edges, group_of)
  claim never panics
  claim terminates
  claim result.are_for(sources.size) and result.are_true(edges, group_of)

  var ends =
    List.filled_by(sources.size, group => group).filter(group => not sources[group].is_empty())
  ends.sort_by_int(group => order.label(group))
  depths = measure_depths(sources, ends)
  ends.sort_by_int(group => -depths[group])

  var chains = Chains.new(sources.size, allowance)
  for chain, end in ends {
    // Each chain lies along a path, and has a number of its own.
    invariant chains.are_true(edges, group_of)
    invariant every taken in chains.chain_of {
      if taken is some(earlier) { earlier < chain }
    }

    var next: Int? = if chains.chain_of[end] is none { end } else { none }

    // No path to the end is longer. With a `while`, an importer's `claim terminates` isn't proved.
    for _ in 0..depths[end] + 1 {
      invariant if next is some(first) {
        0 <= first < sources.size
          and chains.chain_of[first] is none
          and every later, taken in chains.chain_of {
            if taken == chain { leads_to(edges, group_of, first, later) }
          }
      }

      group = next else break
      proof paths.starts_anywhere(edges, group_of, group)
      chains.chain_of[group] = u32(chain)
      next = chains.deepest_free(sources[group], depths)
      prove every later, taken in chains.chain_of {
        if next is some(source) and taken == chain { leads_to(edges, group_of, source, later) }
      } by {
        paths.joins_up(edges, group_of, next else 0, group, later)
      }
    }
  }

  chains
}

// A group is only on one chain. It stays on the one that was found first, which tends to be longer.
internal fn Chains.merge(edit self, kept: Int, absorbed: Int) {
  proved require 0 <= kept < @chain_of.size, 0 <= absorbed < @chain_of.size, kept != absorbed
  claim never panics
  claim @have_merged(old self, kept, absorbed)

  theirs = @chain_of[absorbed].take() else return
  @chain_of[kept] = min(@chain_of[kept] else theirs, theirs)
}

// Returns the length of the longest path to each group, given the groups in running order.
fn measure_depths(sources: [Neighbors], groups: [Int]) -> List<Int> {
  proved require every group in groups { 0 <= group < sources.size }
  proved require every links in sources {
    every source, _ in links { 0 <= source < sources.size }
  }

  claim never panics
  claim result.size == sources.size and every depth in result { 0 <= depth <= groups.size }

  var depths = List.filled(sources.size, 0)
  for group in groups {
    var depth = 0
    for source, _ in sources[group] { depth = max(depth, depths[source] + 1) }
    depths[group] = depth
  }

  depths
}

// Returns the deepest of the groups that isn't on a chain yet.
fn Chains.deepest_free(self, groups: Neighbors, depths: [Int]) -> Int? {
  proved require depths.size == @chain_of.size
  proved require every group, _ in groups { 0 <= group < depths.size }
  claim never panics
  claim if result is some(group) { groups.has(group) and @chain_of[group] is none }

  var deepest: Int? = none
  for group, _ in groups {
    if @chain_of[group] is not none { continue }
    if depths[group] >= depths[deepest else group] { deepest = group }
  }

  deepest
}

// The rest is for proofs.

internal spec fn are_sources(sources: [Neighbors], edges: [Edge], group_of: [Int]) -> Bool {
  every group, links in sources {
    every source, _ in links {
      0 <= source < sources.size and leads_to(edges, group_of, source, group)
    }
  }
}

// There are this many groups, and no more chains.
internal spec fn Chains.are_for(self, count: Int) -> Bool {
  @chain_of.size == count and every taken in @chain_of {
    if taken is some(chain) { chain < count }
  }
}

internal spec fn Chains.are_together(self, a: Int, b: Int) -> Bool {
  0 <= a < @chain_of.size
    and 0 <= b < @chain_of.size
    and @chain_of[a] is not none
    and @chain_of[a] == @chain_of[b]
}

// Of any two groups on a chain, one leads to the other.
internal spec fn Chains.are_true(self, edges: [Edge], group_of: [Int]) -> Bool {
  opaque
  every a in 0..@chain_of.size {
    every b in 0..@chain_of.size {
      if @are_together(a, b) {
        leads_to(edges, group_of, a, b) or leads_to(edges, group_of, b, a)
      }
    }
  }
}

// The kept group is on either one's chain, the absorbed one is on none, and no other has changed.
internal spec fn Chains.have_merged(self, before: Chains, kept: Int, absorbed: Int) -> Bool {
  @chain_of.size == before.chain_of.size
    and 0 <= absorbed < @chain_of.size
    and every group, chain in @chain_of {
      if group == absorbed {
        chain is none
      } else {
        chain == before.chain_of[group] or (group == kept and chain == before.chain_of[absorbed])
      }
    }
}

internal proof fn survive_merge(
  before: Chains,
  after: Chains,
  edges: [Edge],
  group_of: [Int],
  from: Int,
  to: Int,
  kept: Int,
) {
  spec absorbed = if kept == from { to } else { from }
  spec merged = after_merge(group_of, from, to, kept)

  require kept == from or kept == to, before.are_true(edges, group_of)
  require after.have_merged(before, kept, absorbed)

  claim after.are_true(edges, merged)

  paths.survives(edges, group_of, edges, merged, group => if group == absorbed {
    kept
  } else {
    group
  })
}
