// The rules in definitions.stet, for claims that list a call's arguments instead of making a
// Problem. Importers' claims use these names, so they have to stay. None of this is compiled.
//
// A term that ends in `_with_barriers` covers every call. Its `_with_values` form is for a call
// that gives no barriers, and its plain form for one that gives no results and no value limit
// either.

part of fusion

pub spec fn is_first_fault<Kind>(
  fault: InvalidInput,
  nodes: [Node<Kind>],
  edges: [Edge],
  max_size: Int,
) -> Bool {
  Problem { nodes, edges, max_size }.is_first_fault(fault)
}

pub spec fn is_first_fault_with_values<Kind>(
  fault: InvalidInput,
  nodes: [Node<Kind>],
  edges: [Edge],
  max_size: Int,
  results: [Int],
  max_values: Int?,
) -> Bool {
  Problem { nodes, edges, max_size, results, max_values }.is_first_fault(fault)
}

pub spec fn is_first_fault_with_barriers<Kind>(
  fault: InvalidInput,
  nodes: [Node<Kind>],
  edges: [Edge],
  max_size: Int,
  results: [Int],
  max_values: Int?,
  barriers: [Int],
) -> Bool {
  Problem { nodes, edges, max_size, results, max_values, barriers }.is_first_fault(fault)
}

pub spec fn UnfusedEdge.is_explained<Kind>(
  self,
  stage_of: [Int],
  nodes: [Node<Kind>],
  edges: [Edge],
  max_size: Int,
  can_share: pure fn(Kind, Kind) -> Bool,
) -> Bool {
  Problem(nodes, edges, max_size, can_share, [], none, []).is_explained(self, stage_of)
}

pub spec fn UnfusedEdge.is_explained_with_values<Kind>(
  self,
  stage_of: [Int],
  nodes: [Node<Kind>],
  edges: [Edge],
  max_size: Int,
  can_share: pure fn(Kind, Kind) -> Bool,
  results: [Int],
  max_values: Int?,
) -> Bool {
  Problem(nodes, edges, max_size, can_share, results, max_values, []).is_explained(self, stage_of)
}

pub spec fn UnfusedEdge.is_explained_with_barriers<Kind>(
  self,
  stage_of: [Int],
  nodes: [Node<Kind>],
  edges: [Edge],
  max_size: Int,
  can_share: pure fn(Kind, Kind) -> Bool,
  results: [Int],
  max_values: Int?,
  barriers: [Int],
) -> Bool {
  Problem(nodes, edges, max_size, can_share, results, max_values, barriers)
    .is_explained(self, stage_of)
}

pub spec fn Edge.can_fuse<Kind>(
  self,
  stage_of: [Int],
  nodes: [Node<Kind>],
  edges: [Edge],
  max_size: Int,
  can_share: pure fn(Kind, Kind) -> Bool,
) -> Bool {
  Problem(nodes, edges, max_size, can_share, [], none, []).can_fuse(self, stage_of)
}

pub spec fn Edge.can_fuse_with_values<Kind>(
  self,
  stage_of: [Int],
  nodes: [Node<Kind>],
  edges: [Edge],
  max_size: Int,
  can_share: pure fn(Kind, Kind) -> Bool,
  results: [Int],
  max_values: Int?,
) -> Bool {
  Problem(nodes, edges, max_size, can_share, results, max_values, []).can_fuse(self, stage_of)
}

pub spec fn Edge.can_fuse_with_barriers<Kind>(
  self,
  stage_of: [Int],
  nodes: [Node<Kind>],
  edges: [Edge],
  max_size: Int,
  can_share: pure fn(Kind, Kind) -> Bool,
  results: [Int],
  max_values: Int?,
  barriers: [Int],
) -> Bool {
  Problem(nodes, edges, max_size, can_share, results, max_values, barriers).can_fuse(self, stage_of)
}

pub spec fn is_greedy<Kind>(
  stage_of: [Int],
  nodes: [Node<Kind>],
  edges: [Edge],
  max_size: Int,
  can_share: pure fn(Kind, Kind) -> Bool,
) -> Bool {
  Problem(nodes, edges, max_size, can_share, [], none, []).is_greedy(stage_of)
}

pub spec fn is_greedy_with_values<Kind>(
  stage_of: [Int],
  nodes: [Node<Kind>],
  edges: [Edge],
  max_size: Int,
  can_share: pure fn(Kind, Kind) -> Bool,
  results: [Int],
  max_values: Int?,
) -> Bool {
  Problem(nodes, edges, max_size, can_share, results, max_values, []).is_greedy(stage_of)
}

pub spec fn is_greedy_with_barriers<Kind>(
  stage_of: [Int],
  nodes: [Node<Kind>],
  edges: [Edge],
  max_size: Int,
  can_share: pure fn(Kind, Kind) -> Bool,
  results: [Int],
  max_values: Int?,
  barriers: [Int],
) -> Bool {
  Problem(nodes, edges, max_size, can_share, results, max_values, barriers).is_greedy(stage_of)
}

// This is a plain form. With no barriers and no value limit, neither of those can be the reason.
pub spec fn is_first_reason<Kind>(
  reason: Reason,
  from: Int,
  to: Int,
  stage_of: [Int],
  nodes: [Node<Kind>],
  edges: [Edge],
  max_size: Int,
  can_share: pure fn(Kind, Kind) -> Bool,
) -> Bool {
  Problem(nodes, edges, max_size, can_share, [], none, [])
    .is_first_reason(reason, from, to, stage_of)
}

// These two cover every call.

pub spec fn History.is_greedy<Kind>(
  self,
  nodes: [Node<Kind>],
  edges: [Edge],
  max_size: Int,
  can_share: pure fn(Kind, Kind) -> Bool,
  results: [Int],
  max_values: Int?,
  barriers: [Int],
) -> Bool {
  Problem(nodes, edges, max_size, can_share, results, max_values, barriers).is_greedy_history(self)
}

pub spec fn is_best_merge<Kind>(
  before: [Int],
  after: [Int],
  nodes: [Node<Kind>],
  edges: [Edge],
  max_size: Int,
  can_share: pure fn(Kind, Kind) -> Bool,
  results: [Int],
  max_values: Int?,
  barriers: [Int],
) -> Bool {
  Problem(nodes, edges, max_size, can_share, results, max_values, barriers)
    .is_best_merge(before, after)
}

// The rest each ask about one reason, given just the arguments that it depends on.

// This edge starts in the same stage as the one at that position, and ends in the same stage too.
pub spec fn Edge.is_beside(self, position: Int, stage_of: [Int], edges: [Edge]) -> Bool {
  edges.get(position) is some(other)
    and stage_of.get(other.from) == stage_of.get(@from)
    and stage_of.get(other.to) == stage_of.get(@to)
}

// Fusing this edge would fuse a barrier, which may be the edge itself.
pub spec fn Edge.is_barred(self, stage_of: [Int], edges: [Edge], barriers: [Int]) -> Bool {
  any barrier in barriers { @is_beside(barrier, stage_of, edges) }
}

// Every node of one stage can be with every node of the other.
pub spec fn can_mix<Kind>(
  nodes: [Node<Kind>],
  stage_of: [Int],
  from: Int,
  to: Int,
  can_share: pure fn(Kind, Kind) -> Bool,
) -> Bool {
  every a, first in stage_of {
    every b, second in stage_of {
      if first == from and second == to { can_pair(a, b, nodes, can_share) }
    }
  }
}

pub spec fn can_pair<Kind>(
  a: Int,
  b: Int,
  nodes: [Node<Kind>],
  can_share: pure fn(Kind, Kind) -> Bool,
) -> Bool {
  if nodes.get(a) is some(first) and nodes.get(b) is some(second) {
    can_share(first.kind, second.kind) and can_share(second.kind, first.kind)
  } else {
    false
  }
}
