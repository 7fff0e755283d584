// Merges neighboring nodes of an acyclic graph into larger stages, to save the cost of handing data
// from one to the next. A node, an edge or a stage is known by its position in its list.

pub module

// One step of the work. Its size is in the same unit as the limit on a stage.
pub data Node<Kind> { kind: Kind, size: Int }

// Node `to` waits for node `from`. The cost is saved if the two share a stage.
pub data Edge { from: Int, to: Int, cost: Int }

pub type InvalidInput =
  | negative_limit
  | negative_size(Int)  // This holds the node.
  | negative_cost(Int)  // This holds the edge.
  | dangling_edge(Int)  // This holds an edge with an end that isn't a node.
  | cyclic(List<Int>)   // Each of these nodes has an edge to the next, and the last to the first.
  | graph_too_large

pub InvalidInput is Shown {
  fn text(self) -> Text {
    match self {
      :negative_limit => "the size limit is negative"
      :negative_size(node) => "node {node} has a negative size"
      :negative_cost(edge) => "edge {edge} has a negative cost"
      :dangling_edge(edge) => "edge {edge} refers to a node that doesn't exist"
      :cyclic(nodes) => "nodes {nodes} form a cycle"
      :graph_too_large => "the graph has more than 2^30 nodes or edges"
    }
  }
}
