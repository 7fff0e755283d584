// Merges neighboring nodes of an acyclic graph into larger stages, to save the cost of handing data
// from one to the next. A node, an edge or a stage is known by its position in its list. Each node
// makes one value, which is known by the node's position, and which all of its edges carry.

pub module

part definitions, shorthands

import ./planner/planning

// One step of the work. Its size is in the same unit as the limit on a stage.
pub data Node<Kind> { kind: Kind, size: Int }

// Node `to` waits for node `from`. The cost is saved if the two share a stage.
pub data Edge { from: Int, to: Int, cost: Int }

pub data Plan {
  stages: List<Stage>,         // These are in an order that they can run in.
  stage_of: List<Int>,         // Each node's stage.
  unfused: List<UnfusedEdge>,  // All the edges between stages, in the order that they were given.
  saving: i128,                // The total cost of the other edges, which may not fit in an Int.
}

pub data Stage {
  nodes: List<Int>,  // These are in an order that they can run in.
  size: Int,
  inputs: List<Int> = [],   // The edges that come from earlier stages.
  outputs: List<Int> = [],  // The edges that go to later stages.
  reads: List<Int> = [],    // The nodes outside it that have an edge into it, in rising order.
  writes: List<Int> = [],   // Its nodes that are results or feed another stage, in rising order.
}

pub data UnfusedEdge { edge: Int, reason: Reason }

// Why the stages at the two ends of an edge can't merge. If several apply, the first is given.
pub type Reason =
  | barrier(Int)  // This edge if it's a barrier, or else the first one between the stages.
  | too_large
  | incompatible(Int, Int)  // A node of the earlier stage, and one of the later.
  | would_cycle(Int)        // A third stage, which has to run between them.
  | too_many_values(Int)    // How many they'd read and write together.

pub Reason is Shown {
  fn text(self) -> Text {
    match self {
      :barrier(edge) => "edge {edge} is a barrier"
      :too_large => "the merged stage would be over the size limit"
      :incompatible(earlier, later) => "nodes {earlier} and {later} can't share a stage"
      :would_cycle(stage) => "stage {stage} has to run in between"
      :too_many_values(count) =>
        "the merged stage's value count would be {count}, which is over the limit"
    }
  }
}

pub type InvalidInput =
  | negative_limit
  | negative_size(Int)  // This holds the node.
  | negative_cost(Int)  // This holds the edge.
  | dangling_edge(Int)  // This holds an edge with an end that isn't a node.
  | cyclic(List<Int>)   // Each node has an edge to the next, and the last to the first.
  | graph_too_large
  | negative_value_limit
  | dangling_result(Int)   // This holds a position in the list of results.
  | dangling_barrier(Int)  // This holds a position in the list of barriers.

pub InvalidInput is Shown {
  fn text(self) -> Text {
    match self {
      :negative_limit => "the size limit is negative"
      :negative_size(node) => "node {node} has a negative size"
      :negative_cost(edge) => "edge {edge} has a negative cost"
      :dangling_edge(edge) => "edge {edge} refers to a node that doesn't exist"
      :cyclic(nodes) => "nodes {nodes} form a cycle"
      :graph_too_large => "the graph has more than 2^30 nodes or edges"
      :negative_value_limit => "the value limit is negative"
      :dangling_result(at) => "result {at} refers to a node that doesn't exist"
      :dangling_barrier(at) => "barrier {at} refers to an edge that doesn't exist"
    }
  }
}

// Merges across the costliest edges first, until no more can be fused. A tie goes to the edge
// that's listed first. A node that's over `max_size` by itself gets a stage of its own.
//
// Every two nodes of a stage have to pass `can_share` in both orders, even if they're of one kind.
// Only one node of each kind is asked about, so a kind has to be a Key, whose equal values no test
// can tell apart. If yours holds a float, a Map or a Set, pass its position in a list of your own.
// Give equal ones the same position, since the test is asked about every two positions in a stage.
//
// A node is a result if it's in `results`, or if no edge leaves it. Its stage always writes it.
// No merge is made that would leave a stage with more than `max_values` reads and writes in all.
//
// `barriers` are positions in `edges`. A barrier's two ends never share a stage, so no other edge
// between their stages is fused either.
pub fn fuse<Kind: Key>(
  nodes: [Node<Kind>],
  edges: [Edge],
  max_size: Int,
  can_share: pure fn(Kind, Kind) -> Bool,
  results: [Int] = [],
  max_values: Int? = none,
  barriers: [Int] = [],
) -> Plan fails InvalidInput {
  spec problem = Problem(nodes, edges, max_size, can_share, results, max_values, barriers)

  claim never panics
  claim terminates
  claim succeeds
    == (are_in_range(nodes, edges, max_size)
      and is_acyclic(edges)
      and are_values_in_range(nodes.size, results, max_values)
      and are_barriers_in_range(edges.size, barriers))
  claim if fails fault { problem.is_first_fault(fault) }

  claim if succeeds { result.has_each_node_once(nodes.size) }
  claim if succeeds {
    every stage in result.stages { not stage.nodes.is_empty() }
  }

  claim if succeeds {
    every stage in result.stages {
      stage.size == total_size(stage.nodes, nodes)
        and (stage.nodes.size <= 1 or stage.size <= max_size)
    }
  }

  claim if succeeds {
    every stage in result.stages { are_compatible(stage.nodes, nodes, can_share) }
  }

  claim if succeeds {
    every edge in edges { result.runs_in_order(edge) }
  }

  claim if succeeds {
    result.saving == edges.sum(edge => if result.is_fused(edge) { edge.cost } else { 0 })
  }

  // No barrier is inside a stage, so none is in that saving.
  claim if succeeds {
    every barrier in barriers {
      not result.is_fused(edges[barrier]) and any left in result.unfused { left.edge == barrier }
    }
  }

  claim if succeeds { result.lists_handoffs(edges) }
  claim if succeeds {
    are_edges_in_order(result.unfused.map(left => left.edge), edges.size)
  }

  claim if succeeds {
    every stage in result.stages {
      are_edges_in_order(stage.inputs, edges.size) and are_edges_in_order(stage.outputs, edges.size)
    }
  }

  claim if succeeds { result.lists_values(edges, results) }
  claim if succeeds {
    every stage in result.stages {
      stage.nodes.size <= 1 or is_within(stage.reads.size + stage.writes.size, max_values)
    }
  }

  // Running the stages on just their reads and writes loses nothing, and moves nothing in vain.
  claim if succeeds {
    every edge in edges { result.delivers(edge) }
  }

  claim if succeeds { result.keeps_results(edges, results) }
  claim if succeeds { result.moves_only_what_is_needed(edges, results) }

  claim if succeeds {
    every left in result.unfused { problem.is_explained(left, result.stage_of) }
  }

  claim if succeeds { problem.is_greedy(result.stage_of) }

  planning.make_plan(nodes, edges, max_size, can_share, results, max_values, barriers)
}
