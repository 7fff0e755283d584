// Puts the edges in the order that they're considered in: the barriers, and then the costliest.
//
// Only the best-ranked edge between two groups can merge them. A barrier outranks every other edge
// and is never tried, so two groups with one between them stay apart.

import ../fusion { Edge, are_barriers_in_range, is_rising }

internal type Ranking {
  pub readonly edges: List<Edge>,  // An edge's rank is its position in this list.
  // The first ranks are the barriers'. These are their positions among the caller's edges, rising.
  pub readonly barriers: List<Int>,
  // Each rank's position among the caller's edges, and the barriers as the caller listed them.
  pub readonly positions: ProofOnly<List<Int>>,
  pub readonly given_barriers: ProofOnly<List<Int>>,
}

internal fn Ranking.new(edges: [Edge], given_barriers: [Int]) -> Ranking {
  proved require every edge in edges { edge.cost >= 0 },
    are_barriers_in_range(edges.size, given_barriers)
  claim never panics
  claim result.is_for(edges) and result.given_barriers == given_barriers

  var (barriers, others) = split_off_barriers(edges.size, given_barriers)

  // The sort is stable, so a tie goes to the earlier edge.
  others.sort_by_int(index => -edges[index].cost)
  positions = barriers + others
  ranked = positions.map(index => edges[index])
  spec indexes = range_list(0, edges.size)
  prove is_permutation(positions, indexes)
  proof permutation_map(positions, indexes, index => edges.get(index)
    else Edge { from: 0, to: 0, cost: 0 })
  prove every index in 0..edges.size { indexes[index] == index and positions.has(index) }
  prove every j in 0..positions.size {
    every i in barriers.size..j { ranked[i].cost >= ranked[j].cost }
  }

  prove every j in 0..positions.size {
    every i in barriers.size..j {
      ranked[i].cost != ranked[j].cost or positions[i] < positions[j]
    }
  }

  Ranking {
    edges: ranked,
    barriers,
    positions: proof_only(positions),
    given_barriers: proof_only(given_barriers),
  }
}

// Returns the positions of the barriers and those of the other edges, each in rising order.
fn split_off_barriers(edge_count: Size, barriers: [Int]) -> (List<Int>, List<Int>) {
  proved require are_barriers_in_range(edge_count, barriers)
  claim never panics
  claim is_rising(result.0) and is_rising(result.1)
  claim is_permutation(result.0 + result.1, range_list(0, edge_count))
  claim every index: Int { result.0.has(index) == barriers.has(index) }
  claim every index in result.1 { 0 <= index < edge_count and not barriers.has(index) }

  is_barrier = mark_barriers(edge_count, barriers)
  var marked = List<Int>(), others = List<Int>()
  others.reserve(edge_count)
  for index in 0..edge_count {
    if is_barrier[index] { marked.push(index) } else { others.push(index) }
  }

  (marked, others)
}

// Returns whether each edge is a barrier.
fn mark_barriers(edge_count: Size, barriers: [Int]) -> List<Bool> {
  proved require are_barriers_in_range(edge_count, barriers)
  claim never panics
  claim result.size == edge_count
  claim every edge, mark in result { mark == barriers.has(edge) }

  var marks = List.filled(edge_count, false)
  for edge in barriers { marks[edge] = true }
  marks
}

// The rest is for proofs.

internal spec fn Ranking.is_for(self, edges: [Edge]) -> Bool {
  is_permutation(@edges, edges) and @lists_barriers(edges.size) and @is_in_order(edges)
}

internal spec fn Ranking.lists_barriers(self, edge_count: Int) -> Bool {
  opaque
  is_rising(@barriers)
    and are_barriers_in_range(edge_count, @barriers)
    and every index: Int { @barriers.has(index) == @given_barriers.has(index) }
}

// The barriers are first. Then come the costliest, and those that tie are in the caller's order.
internal spec fn Ranking.is_in_order(self, edges: [Edge]) -> Bool {
  opaque
  @barriers.size <= @positions.size == @edges.size
    and (every index in 0..edges.size { @positions.has(index) })
    and every j, index in @positions {
      edges.get(index) == @edges[j]
        and @given_barriers.has(index) == (j < @barriers.size)
        and every i in @barriers.size..j {
          @edges[i].cost > @edges[j].cost
            or (@edges[i].cost == @edges[j].cost and @positions[i] < index)
        }
    }
}

internal proof fn puts_barriers_first(ranking: Ranking, edges: [Edge]) {
  require ranking.is_in_order(edges)
  claim every barrier in ranking.given_barriers {
    if edges.get(barrier) is some(edge) {
      any rank in 0..ranking.barriers.size { ranking.edges[rank] == edge }
    }
  }
}
