// Shows that merge_all never passes over an edge that could be fused.

part of merging

// The edge with this rank can be fused if its values fit, and it's the best one between its groups.
spec fn is_open<Kind>(
  rank: Int,
  group_of: [Int],
  nodes: [Node<Kind>],
  ranked: [Edge],
  max_size: Int,
  can_share: pure fn(Kind, Kind) -> Bool,
) -> Bool {
  opaque
  is_first_edge(ranked, group_of, rank)
    and ranked.get(rank) is some(edge)
    and group_of.get(edge.from) is some(from)
    and group_of.get(edge.to) is some(to)
    and stage_size(nodes, group_of, from) + stage_size(nodes, group_of, to) <= max_size
    and can_mix(nodes, group_of, from, to, can_share)
    and not has_detour(ranked, group_of, from, to)
}

// The edge is open, and hasn't been set aside for its values.
spec fn needs_try<Kind>(
  rank: Int,
  limit: ValueLimit,
  nodes: [Node<Kind>],
  ranked: [Edge],
  max_size: Int,
  can_share: pure fn(Kind, Kind) -> Bool,
) -> Bool {
  opaque
  is_open(rank, limit.group_of, nodes, ranked, max_size, can_share)
    and not limit.has_refused(rank, ranked)
}

spec fn is_handoff(edge: Edge, group_of: [Int]) -> Bool {
  group_of.get(edge.from) != group_of.get(edge.to)
}

// No better edge leads from the one group to the other, and no edge at all leads back.
proof fn fuses_no_better_edge(graph: GroupGraph, rank: Int, from: Int, to: Int, kept: Int) {
  spec before = graph.group_of
  spec after = after_merge(before, from, to, kept)
  spec ranked = graph.edges

  require graph.is_valid(), graph.has_link(from, to), kept == from or kept == to
  require is_first_edge(ranked, before, rank)
  require before.get(ranked[rank].from) == from, before.get(ranked[rank].to) == to

  claim every better in 0..rank {
    if is_handoff(ranked[better], before) { is_handoff(ranked[better], after) }
  }
}

// A merge makes no group smaller and takes away no kind, so it can only help by ending a detour.
proof fn opens_only_combined<Kind>(
  before: [Int],
  from: Int,
  to: Int,
  kept: Int,
  combined: [Int],
  nodes: [Node<Kind>],
  ranked: [Edge],
  max_size: Int,
  can_share: pure fn(Kind, Kind) -> Bool,
) {
  spec after = after_merge(before, from, to, kept)

  require kept == from or kept == to, every node in nodes { node.size >= 0 }
  require keeps_detours(ranked, before, after, combined)

  claim every rank, edge in ranked {
    if is_open(rank, after, nodes, ranked, max_size, can_share) {
      before.get(edge.from) != from or before.get(edge.to) != to
    }
  }

  claim every rank, edge in ranked {
    if is_open(rank, after, nodes, ranked, max_size, can_share) and not combined.has(rank) {
      is_open(rank, before, nodes, ranked, max_size, can_share)
    }
  } by {
    // The group at the edge's start only grows.
    only_grows(nodes, before, after, before[edge.from], after[edge.from])
    only_grows(nodes, before, after, before[edge.to], after[edge.to])  // So does the other end.
  }
}

proof fn only_grows<Kind>(nodes: [Node<Kind>], before: [Int], after: [Int], part: Int, whole: Int) {
  require every node in nodes { node.size >= 0 }
  require every node, group in before { group != part or after.get(node) == whole }
  claim stage_size(nodes, before, part) <= stage_size(nodes, after, whole)
}

// The problem has these barriers, this limit on values and this test of kinds.
spec fn has_rules<Kind>(
  problem: Problem<Kind>,
  ranking: Ranking,
  limit: ValueLimit,
  can_share: pure fn(Kind, Kind) -> Bool,
) -> Bool {
  Problem { nodes, max_size, .. } = problem
  barriers = ranking.given_barriers
  identical(
    problem,
    Problem(nodes, limit.edges, max_size, can_share, limit.results, limit.max_values, barriers),
  )
}

// If only barriers need a try among the first `count` ranks, none of those edges can be fused.
proof fn none_can_fuse<Kind>(
  count: Int,
  problem: Problem<Kind>,
  ranking: Ranking,
  limit: ValueLimit,
  can_share: pure fn(Kind, Kind) -> Bool,
) {
  spec nodes = problem.nodes
  spec edges = problem.edges
  spec max_size = problem.max_size
  spec ranked = ranking.edges
  spec group_of = limit.group_of

  require 0 <= count <= ranked.size, ranking.is_for(edges)
  require limit.refusals_stand(), has_rules(problem, ranking, limit, can_share)
  require every group in group_of { 0 <= group < max_count }
  require every rank in ranking.barriers.size..count {
    not needs_try(rank, limit, nodes, ranked, max_size, can_share)
  }

  claim every rank in 0..count { not problem.can_fuse(ranked[rank], group_of) } by {
    edge = ranked[rank]
    first = ranked.find_where(
      other => group_of.get(other.from) == group_of.get(edge.from)
        and group_of.get(other.to) == group_of.get(edge.to)
    ) else 0

    // The first edge between the same two groups is a barrier, or needs no try.
    prove 0 <= first <= rank and is_first_edge(ranked, group_of, first)
    prove first < ranking.barriers.size
      or not needs_try(first, limit, nodes, ranked, max_size, can_share)
    paths.ignores_order(ranked, edges, group_of)
    prove first >= ranking.barriers.size
    prove can_mix(nodes, group_of, group_of[edge.from], group_of[edge.to], can_share)
    prove is_open(first, group_of, nodes, ranked, max_size, can_share)
    prove limit.has_refused(first, ranked)
  }
}

proof fn chose_best<Kind>(
  rank: Int,
  problem: Problem<Kind>,
  ranking: Ranking,
  limit: ValueLimit,
  after: [Int],
  can_share: pure fn(Kind, Kind) -> Bool,
) {
  spec nodes = problem.nodes
  spec edges = problem.edges
  spec max_size = problem.max_size
  spec ranked = ranking.edges
  spec before = limit.group_of

  require limit.refusals_stand(), has_rules(problem, ranking, limit, can_share)
  require every group in before { 0 <= group < max_count }
  require ranking.is_for(edges), ranking.barriers.size <= rank < ranked.size
  require every better in ranking.barriers.size..rank {
    not needs_try(better, limit, nodes, ranked, max_size, can_share)
  }

  require is_open(rank, before, nodes, ranked, max_size, can_share),
    limit.fits(ranked[rank]),
    ranked[rank].was_fused(before, after)

  claim problem.is_best_merge(before, after)

  none_can_fuse(rank, problem, ranking, limit, can_share)
  paths.ignores_order(ranked, edges, before)
  index = ranking.positions[rank]
  prove not problem.has_barrier(before, before[ranked[rank].from], before[ranked[rank].to]) by {
    puts_barriers_first(ranking, edges)
  }

  // This is the edge that `is_best_merge` asks for.
  prove edges.get(index) == ranked[rank] and problem.can_fuse(edges[index], before)
  prove every other, rival in edges {
    if rival.cost > edges[index].cost or (rival.cost == edges[index].cost and other < index) {
      not problem.can_fuse(rival, before)
    }
  } by {
    // These steps only make the proof quicker.
    at = ranking.positions.find(other) else 0
    prove 0 <= at < ranked.size and ranking.positions[at] == other and ranked[at] == rival
  }
}
