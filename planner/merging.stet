// Chooses the merges: always across the costliest edge that can be fused, until there's none.

part proofs/merging

import ../fusion {
  Edge, Node, are_in_range, can_mix, has_detour, is_acyclic, after_merge, stage_size,
}
import ./group_graph { GroupGraph, is_bypassed, is_first_edge, keeps_detours }
import ./groups { Partition }
import ./input { comes_before, lists_each_once }
import ./paths

pub fn merge_all<Kind: Equal>(
  nodes: [Node<Kind>],
  edges: [Edge],
  run_order: [u32],
  max_size: Int,
  can_share: pure fn(Kind, Kind) -> Bool,
) -> (Partition, GroupGraph) {
  proved require are_in_range(nodes, edges, max_size)
  proved require lists_each_once(run_order, nodes.size)
  proved require every edge in edges { comes_before(run_order, edge.from, edge.to) }
  claim never panics
  claim terminates
  claim result.1.is_valid() and result.1.group_of == result.0.group_of
  claim is_permutation(result.1.edges, edges)
  claim is_acyclic(group_graph.handoffs(edges, result.0.group_of))
  claim result.0.is_legal(nodes, max_size, can_share)
  claim every edge in edges {
    not edge.can_fuse(result.0.group_of, nodes, edges, max_size, can_share)
  }

  // An edge's rank is its position here. The sort is stable, so a tie goes to the earlier edge.
  ranked = edges.sorted_by(edge => -edge.cost)
  var partition = Partition.new(nodes), graph = GroupGraph.new(ranked, run_order), due = Heap<Int>()
  for newest in 0..ranked.size {
    // The rules on sizes and kinds hold after every merge, and not just at the end.
    invariant partition.is_legal(nodes, max_size, can_share)
    invariant graph.is_for(ranked, partition.group_of) and due.size == 0
    invariant every rank in 0..newest {
      not is_open(rank, partition.group_of, nodes, ranked, max_size, can_share)
    }

    due.push(newest, is_better)
    while due.pop(is_better) is some(rank) {
      invariant partition.is_legal(nodes, max_size, can_share)
      invariant graph.is_for(ranked, partition.group_of)
      invariant every waiting in due.items() { 0 <= waiting <= newest }

      // No edge that has had its turn is forgotten while it could be fused.
      invariant every tried in 0..=newest {
        due.items().has(tried)
          or not is_open(tried, partition.group_of, nodes, ranked, max_size, can_share)
      }

      decreases (partition.count(), due.size)

      combined =
        try_edge(rank, edit partition, edit graph, nodes, ranked, max_size, can_share) else continue

      // Groups only grow, so a refusal for size or kinds is final. A detour ends when its last
      // group joins one of its ends, and that combines a link of the detour with the one that it
      // blocked.
      spec waiting = due.items()
      for at, earlier in combined {
        invariant every pushed in due.items() { 0 <= pushed <= newest }
        invariant every kept in waiting { due.items().has(kept) }
        invariant every done in combined[..at] { done > newest or due.items().has(done) }

        if earlier <= newest { due.push(earlier, is_better) }
      }
    }
  }

  proof group_graph.has_no_cycle(graph, edges)
  proof none_can_fuse(ranked.size, partition.group_of, nodes, ranked, edges, max_size, can_share)
  (partition, graph)
}

// Merges the groups at an edge's ends, if they can be. Returns the first edge of each link that now
// stands for two.
fn try_edge<Kind: Equal>(
  rank: Int,
  edit partition: Partition,
  edit graph: GroupGraph,
  nodes: [Node<Kind>],
  ranked: [Edge],
  max_size: Int,
  can_share: pure fn(Kind, Kind) -> Bool,
) -> List<Size>? {
  spec before = old partition.group_of
  proved require 0 <= rank < ranked.size, every node in nodes { node.size >= 0 }
  proved require partition.is_legal(nodes, max_size, can_share),
    graph.is_for(ranked, partition.group_of)
  claim never panics
  claim terminates
  claim partition.is_legal(nodes, max_size, can_share) and graph.is_for(ranked, partition.group_of)
  claim (result is not none) == is_open(rank, before, nodes, ranked, max_size, can_share)
  claim if result is none { identical(partition, old partition) }
  claim if result is some(combined) {
    ranked[rank].was_fused(before, partition.group_of)
      and partition.count() < (old partition).count()
      and every other in 0..ranked.size {
        if is_open(other, partition.group_of, nodes, ranked, max_size, can_share) {
          other != rank
            and (combined.has(other) or is_open(other, before, nodes, ranked, max_size, can_share))
        }
      }
  }

  proof group_graph.links_edge(graph, ranked[rank])
  from = partition.group_of[ranked[rank].from]
  to = partition.group_of[ranked[rank].to]
  proof groups.agrees_with_group_of(partition, from, nodes)
  proof groups.agrees_with_group_of(partition, to, nodes)

  // Only the best edge between two groups is tried, since the others would get the same answer.
  if from == to or graph.first_edge(from, to) != rank { return none }
  producer = partition.groups[from]
  consumer = partition.groups[to]
  if not producer.fits_with(consumer, max_size) { return none }
  if producer.clash_with(consumer, nodes, can_share) is not none { return none }
  prove can_mix(nodes, before, from, to, can_share)
  proof groups.union_is_compatible(producer.members, consumer.members, nodes, can_share)

  // The smaller group is the one that moves, so no node moves more than log n times.
  (kept, absorbed) = if producer.members.size >= consumer.members.size {
    (from, to)
  } else {
    (to, from)
  }

  combined = try graph.try_merge(from, to, kept)
  partition.merge(kept, absorbed, nodes)
  prove partition.group_of == after_merge(before, from, to, kept)
  proof opens_only_combined(before, from, to, kept, combined, nodes, ranked, max_size, can_share)
  combined
}

fn is_better(rank: Int, other: Int) -> Bool { rank < other }
