// Chooses the merges: always across the costliest edge that can be fused, until there's none.

import ../fusion { Edge, Node, is_acyclic }
import ./group_graph { GroupGraph }
import ./groups { Partition }
import ./input { are_among, comes_before, lists_each_once, max_count }

pub fn merge_all<Kind: Equal>(
  nodes: [Node<Kind>],
  edges: [Edge],
  run_order: [u32],
  max_size: Int,
  can_share: pure fn(Kind, Kind) -> Bool,
) -> (Partition, GroupGraph) {
  proved require nodes.size <= max_count, are_among(edges, nodes.size)
  proved require lists_each_once(run_order, nodes.size)
  proved require every edge in edges { comes_before(run_order, edge.from, edge.to) }
  claim result.1.is_valid() and result.1.group_of == result.0.group_of
  claim is_permutation(result.1.edges, edges)
  claim is_acyclic(group_graph.handoffs(edges, result.0.group_of))
  claim result.0.groups.size == nodes.size
  claim every group in result.0.groups { group.is_legal(nodes, max_size, can_share) }

  // An edge's rank is its position here. The sort is stable, so a tie goes to the earlier edge.
  ranked = edges.sorted_by(edge => -edge.cost)
  var partition = Partition.new(nodes), graph = GroupGraph.new(ranked, run_order), due = Heap<Int>()
  for newest in 0..ranked.size {
    // The rules on sizes and kinds hold after every merge, and not just at the end.
    invariant every group in partition.groups { group.is_legal(nodes, max_size, can_share) }
    invariant graph.is_valid() and graph.edges == ranked and graph.group_of == partition.group_of

    due.push(newest, is_better)
    while due.pop(is_better) is some(rank) {
      invariant every group in partition.groups { group.is_legal(nodes, max_size, can_share) }
      invariant graph.is_valid() and graph.edges == ranked and graph.group_of == partition.group_of

      from = partition.group_of[ranked[rank].from]
      to = partition.group_of[ranked[rank].to]

      // Only the best edge between two groups is tried, since the others would get the same answer.
      if from == to or graph.first_edge(from, to) != rank { continue }
      producer = partition.groups[from]
      consumer = partition.groups[to]
      if not producer.fits_with(consumer, max_size) { continue }
      if producer.clash_with(consumer, nodes, can_share) is not none { continue }
      proof groups.union_is_compatible(producer.members, consumer.members, nodes, can_share)

      // The smaller group is the one that moves, so no node moves more than log n times.
      (kept, absorbed) = if producer.members.size >= consumer.members.size {
        (from, to)
      } else {
        (to, from)
      }

      combined = graph.try_merge(from, to, kept) else continue
      partition.merge(kept, absorbed, nodes)

      // Groups only grow, so a refusal for size or kinds is final. A detour ends when its last
      // group joins one of its ends, and that combines a link of the detour with the one that it
      // blocked.
      for earlier in combined {
        if earlier < newest { due.push(earlier, is_better) }
      }
    }
  }

  proof group_graph.has_no_cycle(graph, edges)
  (partition, graph)
}

fn is_better(rank: Int, other: Int) -> Bool { rank < other }
