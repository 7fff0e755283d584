// Says why each edge between stages wasn't fused. That's worked out once merging has finished,
// since a group that was in the way at the time may have joined one of the edge's ends later.

import ../fusion {
  Edge, Node, Problem, Reason, UnfusedEdge, after_merge, are_edges_in_order, are_same_stages,
  can_mix, crosses, has_detour, stage_size,
}
import ./group_graph { GroupGraph }
import ./groups { Partition }
import ./input { are_among }
import ./paths
import ./ranking { Ranking }
import ./value_limit { ValueLimit }
import ./values

// The key is the stage that some edges lead from, and the one that they lead to.
type ReasonsByStages = Map<(Int, Int), Reason>

internal fn list_unfused<Kind: Key>(
  nodes: [Node<Kind>],
  edges: [Edge],
  partition: Partition,
  edit graph: GroupGraph,
  stage_of: [Int],
  max_size: Int,
  can_share: pure fn(Kind, Kind) -> Bool,
  limit: ValueLimit,
  ranking: Ranking,
) -> List<UnfusedEdge> {
  spec barriers = ranking.given_barriers
  spec problem =
    Problem(nodes, edges, max_size, can_share, limit.results, limit.max_values, barriers)

  proved require graph.is_valid(), graph.group_of == partition.group_of
  proved require is_permutation(graph.edges, edges), are_same_stages(partition.group_of, stage_of)
  proved require partition.is_accurate(nodes)
  proved require limit.is_valid(), limit.edges == edges, limit.group_of == partition.group_of
  proved require ranking.lists_barriers(edges.size)
  proved require every edge in edges { not problem.can_fuse(edge, partition.group_of) }

  claim never panics
  claim every index, edge in edges {
    (any left in result { left.edge == index })
      == (stage_of.get(edge.from) != stage_of.get(edge.to))
  }

  claim are_edges_in_order(result.map(left => left.edge), edges.size)
  claim every left in result { problem.is_explained(left, stage_of) }

  proof group_graph.names_groups(graph)

  // The reason for each pair of stages. Those that have a barrier are known from the start, and the
  // others are worked out at their first edge.
  var known = name_first_barriers(edges, ranking, stage_of)
  var unfused = List<UnfusedEdge>(), barriers_passed = 0
  for index, edge in edges {
    // Each reason that's been given is true, and the first that applies.
    invariant every left in unfused { problem.is_explained(left, stage_of) }
    invariant every at, barrier in ranking.barriers { (at < barriers_passed) == (barrier < index) }
    invariant has_first_barriers(known, edges, barriers, stage_of)
    invariant every ends, reason in known {
      reason is :barrier(_) or problem.is_first_reason(reason, ends.0, ends.1, stage_of)
    }

    is_barrier = ranking.barriers.get(barriers_passed) == index
    prove is_barrier == barriers.has(index)
    if is_barrier { barriers_passed += 1 }

    proof group_graph.links_edge(graph, edge)
    ends = (stage_of[edge.from], stage_of[edge.to])
    if ends.0 == ends.1 { continue }
    from = partition.group_of[edge.from]
    to = partition.group_of[edge.to]
    reason: Reason = if is_barrier {
      :barrier(index)
    } else {
      known.get_or_insert_by(ends, () => {
        explain(
          from,
          to,
          nodes,
          partition,
          edit graph,
          stage_of,
          max_size,
          can_share,
          limit,
          ranking.given_barriers,
        )
      })
    }

    unfused.push(UnfusedEdge { edge: index, reason })
  }

  unfused
}

// Returns the reason for each two stages that have a barrier between them, which names the first.
fn name_first_barriers(edges: [Edge], ranking: Ranking, stage_of: [Int]) -> ReasonsByStages {
  proved require are_among(edges, stage_of.size), ranking.lists_barriers(edges.size)
  claim never panics
  claim has_first_barriers(result, edges, ranking.given_barriers, stage_of)
  claim every _, reason in result { reason is :barrier(_) }

  var known = ReasonsByStages()
  for at, barrier in ranking.barriers {
    invariant has_first_barriers(known, edges, ranking.barriers[..at], stage_of)

    edge = edges[barrier]
    _ = known.get_or_insert((stage_of[edge.from], stage_of[edge.to]), :barrier(barrier))
  }

  known
}

// Returns the first reason that two linked groups can't merge, if there's no barrier between them.
fn explain<Kind: Key>(
  from: Int,
  to: Int,
  nodes: [Node<Kind>],
  partition: Partition,
  edit graph: GroupGraph,
  stage_of: [Int],
  max_size: Int,
  can_share: pure fn(Kind, Kind) -> Bool,
  limit: ValueLimit,
  barriers: ProofOnly<List<Int>>,
) -> Reason {
  spec edges = limit.edges
  spec problem =
    Problem(nodes, edges, max_size, can_share, limit.results, limit.max_values, barriers)

  proved require graph.is_valid(), graph.group_of == partition.group_of, graph.has_link(from, to)
  proved require is_permutation(graph.edges, edges), are_same_stages(partition.group_of, stage_of)
  proved require partition.is_accurate(nodes)
  proved require limit.is_valid(), limit.group_of == partition.group_of
  proved require partition.group_of.get(from) == from, partition.group_of.get(to) == to
  proved require not problem.has_barrier(stage_of, stage_of[from], stage_of[to])
  proved require any edge in edges {
    partition.group_of.get(edge.from) == from
      and partition.group_of.get(edge.to) == to
      and not problem.can_fuse(edge, partition.group_of)
  }

  claim never panics
  claim graph.is_valid() and graph.edges == old graph.edges and graph.group_of == partition.group_of
  claim problem.is_first_reason(result, stage_of[from], stage_of[to], stage_of)
  claim result is not :barrier(_)

  // Each group has the same nodes and size as its stage.
  proof {
    groups.agrees_with_group_of(partition, from, nodes)
    groups.agrees_with_group_of(partition, to, nodes)
    has_same_size(nodes, partition.group_of, stage_of, from)
    has_same_size(nodes, partition.group_of, stage_of, to)
  }

  producer = partition.groups[from]
  consumer = partition.groups[to]
  if not producer.fits_with(consumer, max_size) { return :too_large }
  if producer.clash_with(consumer, nodes, can_share) is some((earlier, later)) {
    return :incompatible(earlier, later)
  }

  prove can_mix(nodes, partition.group_of, from, to, can_share)
  proof paths.ignores_order(graph.edges, edges, partition.group_of)
  middle = graph.find_detour(from, to) else {
    proof has_no_new_detour(edges, partition.group_of, stage_of, from, to)
    proof values.has_same_count(
      from,
      after_merge(partition.group_of, from, to, from),
      stage_of[from],
      after_merge(stage_of, stage_of[from], stage_of[to], stage_of[from]),
      edges,
      limit.results,
    )
    return :too_many_values(count_over_limit(limit, from, to))
  }

  proof paths.survives(
    graph.edges,
    partition.group_of,
    edges,
    stage_of,
    group => stage_of.get(group) else 0,
  )

  // A group has the number of one of its nodes.
  :would_cycle(stage_of[middle])
}

// An importer's `claim never panics` is only proved if this panic is outside the generic code.
fn count_over_limit(limit: ValueLimit, from: Int, to: Int) -> Int {
  proved require limit.is_valid(), limit.has_two(from, to), not limit.allows(from, to)
  claim never panics
  claim result == limit.merged_count(from, to)

  limit.count_if_over(from, to) else panic("an edge that could be fused was left")
}

// The rest is for proofs.

// Two stages have a barrier as their reason just if there's one between them, and it's the first.
spec fn has_first_barriers(
  known: ReasonsByStages,
  edges: [Edge],
  barriers: [Int],
  stage_of: [Int],
) -> Bool {
  (every ends, reason in known {
    if reason is :barrier(first) {
      barriers.has(first) and crosses(first, edges, stage_of, ends.0, ends.1)
    }
  })
    and every barrier in barriers {
      edges.get(barrier) is some(edge)
        and stage_of.get(edge.from) is some(from)
        and stage_of.get(edge.to) is some(to)
        and known.get((from, to)) is some(:barrier(first))
        and first <= barrier
    }
}

proof fn has_no_new_detour(edges: [Edge], group_of: [Int], stage_of: [Int], from: Int, to: Int) {
  require are_same_stages(group_of, stage_of), group_of.get(from) == from, group_of.get(to) == to
  require not has_detour(edges, group_of, from, to)
  require every stage in stage_of { Int.min_value() <= stage <= Int.max_value() }
  claim not has_detour(edges, stage_of, stage_of[from], stage_of[to])

  paths.survives(edges, stage_of, edges, group_of, stage => group_in(stage, group_of, stage_of))
}

spec fn group_in(stage: Int, group_of: [Int], stage_of: [Int]) -> Int {
  opaque
  group_of.get(stage_of.find_where(other => other == stage) else 0) else 0
}

proof fn has_same_size<Kind>(nodes: [Node<Kind>], group_of: [Int], stage_of: [Int], group: Int) {
  require are_same_stages(group_of, stage_of), group_of.get(group) == group
  claim stage_size(nodes, group_of, group) == stage_size(nodes, stage_of, stage_of[group])
}
