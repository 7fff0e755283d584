// Chooses the merges: always across the costliest edge that can be fused, until there's none.

part proofs/merging

import ../fusion {
  Edge, History, Node, Problem, after_merge, are_in_range, can_mix, has_detour, stage_size,
}
import ./comparisons { Comparisons }
import ./group_graph { GroupGraph, is_bypassed, is_first_edge, keeps_detours }
import ./groups { Partition }
import ./input { comes_before, lists_each_once, max_count }
import ./paths
import ./ranking { Ranking, puts_barriers_first }
import ./value_limit { ValueLimit }

internal fn merge_all<Kind: Key>(
  nodes: [Node<Kind>],
  ranking: Ranking,
  run_order: [u32],
  max_size: Int,
  can_share: pure fn(Kind, Kind) -> Bool,
  edit limit: ValueLimit,
) -> (Partition, GroupGraph) {
  spec edges = old limit.edges
  spec barriers = ranking.given_barriers
  spec results = old limit.results
  spec max_values = old limit.max_values
  spec problem = Problem(nodes, edges, max_size, can_share, results, max_values, barriers)
  proved require are_in_range(nodes, edges, max_size), ranking.is_for(edges)
  proved require lists_each_once(run_order, nodes.size)
  proved require every edge in edges { comes_before(run_order, edge.from, edge.to) }
  proved require limit.is_valid(), limit.has_refused_nothing()
  proved require limit.group_of == range_list(0, nodes.size)
  claim never panics
  claim terminates
  claim result.1.is_valid() and result.1.group_of == result.0.group_of
  claim is_permutation(result.1.edges, edges)
  claim limit.is_for(edges, results, max_values) and limit.group_of == result.0.group_of
  claim result.0.is_legal(nodes, max_size, can_share)
  claim every barrier in barriers { is_handoff(edges[barrier], result.0.group_of) }
  claim every edge in edges { not problem.can_fuse(edge, result.0.group_of) }
  claim problem.is_greedy(result.0.group_of)

  ranked = ranking.edges
  barrier_count = ranking.barriers.size
  var partition = Partition.new(nodes), graph = GroupGraph.new(ranked, run_order), due = Heap<Int>()
  var compared = Comparisons.new()
  spec var history = History { states: [partition.group_of] }
  for newest in barrier_count..ranked.size {
    // The rules on sizes and kinds hold after every merge, and not just at the end.
    invariant partition.is_legal(nodes, max_size, can_share)
    invariant graph.is_for(ranked, partition.group_of) and due.size == 0
    invariant limit.is_for(edges, results, max_values) and limit.group_of == partition.group_of
    invariant limit.refusals_stand()  // No refusal has been undone by a merge.
    invariant problem.is_greedy_history(history) and history.states.last() == partition.group_of
    invariant every rank in barrier_count..newest {
      not needs_try(rank, limit, nodes, ranked, max_size, can_share)
    }

    due.push(newest, is_better)
    while due.pop(is_better) is some(rank) {
      // The links follow the groups, and never form a cycle.
      invariant graph.is_for(ranked, partition.group_of)
      invariant problem.is_greedy_history(history) and history.states.last() == partition.group_of
      invariant is_heap(due.items(), is_better)
      invariant every waiting in due.items() { barrier_count <= waiting <= newest }

      // No merge fuses a barrier.
      invariant every barrier in 0..barrier_count {
        is_handoff(ranked[barrier], partition.group_of)
      }

      // No merge makes an earlier comparison of two groups' kinds untrue.
      invariant compared.are_true(partition, nodes, can_share)

      // The counts of values follow the groups.
      invariant limit.is_for(edges, results, max_values) and limit.group_of == partition.group_of

      // An edge that's set aside for its values is still over the limit.
      invariant limit.refusals_stand()

      // No edge that has had its turn is forgotten while it could be fused.
      invariant every tried in barrier_count..=newest {
        due.items().has(tried) or not needs_try(tried, limit, nodes, ranked, max_size, can_share)
      }

      decreases (partition.count(), due.size)

      spec before = limit
      reopened = try_edge(
        rank,
        edit partition,
        edit graph,
        edit compared,
        edit limit,
        nodes,
        ranked,
        max_size,
        can_share,
      ) else continue

      proof chose_best(rank, problem, ranking, before, partition.group_of, can_share)
      spec history = History { states: history.states + [partition.group_of] }

      // Groups only grow, so a refusal for size or kinds is final. A detour ends when its last
      // group joins one of its ends, and that combines a link of the detour with the one that it
      // blocked. A refusal for values may end when either of its groups merges.
      spec waiting = due.items()
      for at, earlier in reopened {
        invariant every kept in waiting { due.items().has(kept) }
        invariant every done in reopened[..at] {
          if barrier_count <= done <= newest { due.items().has(done) }
        }

        if barrier_count <= earlier <= newest { due.push(earlier, is_better) }
      }
    }
  }

  proof none_can_fuse(ranked.size, problem, ranking, limit, can_share)
  proof puts_barriers_first(ranking, edges)
  (partition, graph)
}

// Merges the groups at an edge's ends, if they can be. Returns the edges to try again, which are
// the first of each link that now stands for two, and those that may now fit the limit on values.
fn try_edge<Kind: Key>(
  rank: Int,
  edit partition: Partition,
  edit graph: GroupGraph,
  edit compared: Comparisons,
  edit limit: ValueLimit,
  nodes: [Node<Kind>],
  ranked: [Edge],
  max_size: Int,
  can_share: pure fn(Kind, Kind) -> Bool,
) -> List<Size>? {
  spec before = old partition.group_of
  proved require 0 <= rank < ranked.size, every node in nodes { node.size >= 0 }
  proved require partition.is_legal(nodes, max_size, can_share),
    graph.is_for(ranked, partition.group_of)
  proved require compared.are_true(partition, nodes, can_share)
  proved require limit.is_valid(), limit.group_of == partition.group_of
  proved require limit.refusals_stand(), ranked.size <= max_count
  claim never panics
  claim terminates
  claim compared.are_true(partition, nodes, can_share)
  claim partition.is_legal(nodes, max_size, can_share) and graph.is_for(ranked, partition.group_of)
  claim limit.is_for(old limit.edges, old limit.results, old limit.max_values)
  claim limit.group_of == partition.group_of and limit.refusals_stand()
  claim (result is not none)
    == (is_open(rank, before, nodes, ranked, max_size, can_share)
      and (old limit).fits(ranked[rank]))
  claim if result is none { identical(partition, old partition) }
  claim if result is not none {
    ranked[rank].was_fused(before, partition.group_of)
      and partition.count() < (old partition).count()
  }

  claim every better in 0..rank {
    if is_handoff(ranked[better], before) { is_handoff(ranked[better], partition.group_of) }
  }

  claim every other in 0..ranked.size {
    if needs_try(other, limit, nodes, ranked, max_size, can_share) {
      other != rank
        and ((result is some(reopened) and reopened.has(other))
          or needs_try(other, old limit, nodes, ranked, max_size, can_share))
    }
  }

  from = partition.group_of[ranked[rank].from]
  to = partition.group_of[ranked[rank].to]
  proof groups.agrees_with_group_of(partition, from, nodes)
  proof groups.agrees_with_group_of(partition, to, nodes)

  // Only the best edge between two groups is tried, since the others would get the same answer.
  if from == to or graph.first_edge(from, to) != rank { return none }
  producer = partition.groups[from]
  consumer = partition.groups[to]
  if not producer.fits_with(consumer, max_size) { return none }

  // This comes before the slower tests, since it may refuse an edge again after every merge.
  if limit.count_if_over(from, to) is not none {
    limit.refuse(rank, from, to)

    // This may replace the two groups' earlier refusal, but that edge is no longer their best.
    prove every other in 0..ranked.size {
      if is_first_edge(ranked, before, other) and (old limit).has_refused(other, ranked) {
        limit.has_refused(other, ranked)
      }
    }

    return none
  }

  if not compared.can_merge(from, to, partition, nodes, can_share) { return none }
  proof groups.union_is_compatible(producer.members, consumer.members, nodes, can_share)

  // The smaller group is the one that moves, so no node moves more than log n times.
  (kept, absorbed) = if producer.members.size >= consumer.members.size {
    (from, to)
  } else {
    (to, from)
  }

  proof fuses_no_better_edge(graph, rank, from, to, kept)
  combined = try graph.try_merge(from, to, kept)
  partition.merge(kept, absorbed, nodes)

  // Groups have only gained kinds, so what's known of them stays true.
  proof comparisons.survive_merge(compared, old partition, partition, nodes, can_share)
  prove partition.group_of == after_merge(before, from, to, kept)
  proof opens_only_combined(before, from, to, kept, combined, nodes, ranked, max_size, can_share)
  released = limit.merge(kept, absorbed)
  prove limit.group_of == partition.group_of
  proof value_limit.refusals_survive_merge(old limit, limit, kept, absorbed, released)

  // An edge that's no longer set aside is one of those that were released.
  prove every other in 0..ranked.size {
    if (old limit).has_refused(other, ranked) {
      limit.has_refused(other, ranked) or released.has(other)
    }
  }

  combined + released
}

fn is_better(rank: Int, other: Int) -> Bool { rank < other }
