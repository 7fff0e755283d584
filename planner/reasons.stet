// Says why each edge between stages wasn't fused. That's worked out once merging has finished,
// since a group that was in the way at the time may have joined one of the edge's ends later.

import ../fusion {
  Edge, Node, Reason, UnfusedEdge, are_edges_in_order, are_same_stages, can_mix, has_detour,
  is_first_reason, runs_between, stage_size,
}
import ./group_graph { GroupGraph }
import ./groups { Partition }
import ./paths
import ./value_limit { ValueLimit }

internal fn list_unfused<Kind: Key>(
  nodes: [Node<Kind>],
  edges: [Edge],
  partition: Partition,
  edit graph: GroupGraph,
  stage_of: [Int],
  max_size: Int,
  can_share: pure fn(Kind, Kind) -> Bool,
  limit: ValueLimit,
) -> List<UnfusedEdge> {
  proved require graph.is_valid(), graph.group_of == partition.group_of
  proved require is_permutation(graph.edges, edges), are_same_stages(partition.group_of, stage_of)
  proved require partition.is_accurate(nodes)
  proved require every edge in edges {
    not edge.can_fuse(partition.group_of, nodes, edges, max_size, can_share)
  }

  claim never panics
  claim every index, edge in edges {
    (any left in result { left.edge == index })
      == (stage_of.get(edge.from) != stage_of.get(edge.to))
  }

  claim are_edges_in_order(result.map(left => left.edge), edges.size)
  claim every left in result {
    left.is_explained(stage_of, nodes, edges, max_size, can_share)
  }

  proof group_graph.names_groups(graph)
  given: ProofOnly<List<Edge>> = proof_only(edges)
  var unfused = List<UnfusedEdge>(), known = Map<(Int, Int), Reason>()
  for index, edge in edges {
    invariant every at, other in edges {
      (any left in unfused { left.edge == at })
        == (at < index and stage_of.get(other.from) != stage_of.get(other.to))
    }

    invariant are_edges_in_order(unfused.map(left => left.edge), index)

    invariant every ends, reason in known {
      stage_of.get(ends.0) is some(from)
        and stage_of.get(ends.1) is some(to)
        and is_first_reason(reason, from, to, stage_of, nodes, edges, max_size, can_share)
    }

    proof group_graph.links_edge(graph, edge)
    if stage_of[edge.from] == stage_of[edge.to] { continue }
    from = partition.group_of[edge.from]
    to = partition.group_of[edge.to]
    reason = known.get_or_insert_by((from, to), () => {
      explain(from, to, nodes, given, partition, edit graph, stage_of, max_size, can_share, limit)
    })

    unfused.push(UnfusedEdge { edge: index, reason })
  }

  unfused
}

// Returns the first reason that two linked groups can't merge.
fn explain<Kind: Key>(
  from: Int,
  to: Int,
  nodes: [Node<Kind>],
  edges: ProofOnly<List<Edge>>,
  partition: Partition,
  edit graph: GroupGraph,
  stage_of: [Int],
  max_size: Int,
  can_share: pure fn(Kind, Kind) -> Bool,
  limit: ValueLimit,
) -> Reason {
  proved require graph.is_valid(), graph.group_of == partition.group_of, graph.has_link(from, to)
  proved require is_permutation(graph.edges, edges), are_same_stages(partition.group_of, stage_of)
  proved require partition.is_accurate(nodes)
  proved require partition.group_of.get(from) == from, partition.group_of.get(to) == to
  proved require any edge in edges {
    partition.group_of.get(edge.from) == from
      and partition.group_of.get(edge.to) == to
      and not edge.can_fuse(partition.group_of, nodes, edges, max_size, can_share)
  }

  claim never panics
  claim graph.is_valid() and graph.edges == old graph.edges and graph.group_of == partition.group_of
  claim is_first_reason(
    result,
    stage_of[from],
    stage_of[to],
    stage_of,
    nodes,
    edges,
    max_size,
    can_share,
  )

  // Each group has the same nodes and size as its stage.
  proof {
    groups.agrees_with_group_of(partition, from, nodes)
    groups.agrees_with_group_of(partition, to, nodes)
    has_same_size(nodes, partition.group_of, stage_of, from)
    has_same_size(nodes, partition.group_of, stage_of, to)
  }

  producer = partition.groups[from]
  consumer = partition.groups[to]
  if not producer.fits_with(consumer, max_size) { return :too_large }
  if producer.clash_with(consumer, nodes, can_share) is some((earlier, later)) {
    return :incompatible(earlier, later)
  }

  prove can_mix(nodes, partition.group_of, from, to, can_share)
  proof paths.ignores_order(graph.edges, edges, partition.group_of)
  middle = graph.find_detour(from, to) else return :too_many_values(excess_count(limit, from, to))
  proof paths.survives(
    graph.edges,
    partition.group_of,
    edges,
    stage_of,
    group => stage_of.get(group) else 0,
  )

  // A group has the number of one of its nodes.
  :would_cycle(stage_of[middle])
}

// An importer's `claim never panics` is only proved if this panic is outside the generic code.
fn excess_count(limit: ValueLimit, from: Int, to: Int) -> Int {
  limit.count_if_over(from, to) else panic("an edge that could be fused was left")
}

proof fn has_same_size<Kind>(nodes: [Node<Kind>], group_of: [Int], stage_of: [Int], group: Int) {
  require are_same_stages(group_of, stage_of), group_of.get(group) == group
  claim stage_size(nodes, group_of, group) == stage_size(nodes, stage_of, stage_of[group])
}
