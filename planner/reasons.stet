// Says why each edge between stages wasn't fused. That's worked out once merging has finished,
// since a group that was in the way at the time may have joined one of the edge's ends later.

import ../fusion { Edge, Node, Reason, UnfusedEdge, are_edges_in_order }
import ./group_graph { GroupGraph }
import ./groups { Partition }

pub fn list_unfused<Kind: Equal>(
  nodes: [Node<Kind>],
  edges: [Edge],
  partition: Partition,
  edit graph: GroupGraph,
  stage_of: [Int],
  max_size: Int,
  can_share: pure fn(Kind, Kind) -> Bool,
) -> List<UnfusedEdge> {
  proved require graph.is_valid(), graph.group_of == partition.group_of
  proved require is_permutation(graph.edges, edges)
  proved require every a, group in partition.group_of {
    every b, other in partition.group_of { group != other or stage_of.get(a) == stage_of.get(b) }
  }

  claim every index, edge in edges {
    (any left in result { left.edge == index })
      == (stage_of.get(edge.from) != stage_of.get(edge.to))
  }

  claim are_edges_in_order(result.map(left => left.edge), edges.size)

  var unfused = List<UnfusedEdge>(), known = Map<(Int, Int), Reason>()
  for index, edge in edges {
    invariant graph.is_valid()
      and graph.edges == old graph.edges
      and graph.group_of == partition.group_of
    invariant every at, other in edges {
      (any left in unfused { left.edge == at })
        == (at < index and stage_of.get(other.from) != stage_of.get(other.to))
    }

    invariant are_edges_in_order(unfused.map(left => left.edge), index)

    if stage_of[edge.from] == stage_of[edge.to] { continue }
    from = partition.group_of[edge.from]
    to = partition.group_of[edge.to]
    proof group_graph.links_edge(graph, edge)
    reason = known.get_or_insert_by((from, to), () => {
      producer = partition.groups[from]
      consumer = partition.groups[to]
      if not producer.fits_with(consumer, max_size) { return :too_large }
      if producer.clash_with(consumer, nodes, can_share) is some((earlier, later)) {
        return :incompatible(earlier, later)
      }

      middle = graph.find_detour(from, to) else panic("an edge that could be fused was left")
      :would_cycle(stage_of[partition.groups[middle].members[0]])
    })

    unfused.push(UnfusedEdge { edge: index, reason })
  }

  unfused
}
