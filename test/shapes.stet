// Makes graphs for the scripts, in shapes that tend to make a search for cycles quadratic.

import fusion { Edge }
import random

pub type Shape =
  | chain
  | fan_out
  | fan_in
  | fork_join
  | residual
  | training
  | grid
  | layered
  | tangle

// Returns the nodes that one waits for. They all have lower numbers, so node 0 isn't asked about.
fn sources(shape: Shape, node: Int, count: Int, edit rng: random.Rng) -> List<Int> {
  is_last = node == count - 1
  match shape {
    :chain => [node - 1]
    :fan_out => [0]
    :fan_in => if is_last { List.filled_by(node, source => source) } else { [] }
    :fork_join => if is_last { List.filled_by(node, source => source) } else { [0] }
    :residual => if node % 4 == 0 { [node - 1, node - 4] } else { [node - 1] }
    :training => if node > count / 2 { [node - 1, count - 1 - node] } else { [node - 1] }
    :grid => if node >= 300 { [node - 1, node - 300] } else { [node - 1] }
    :layered => List.filled_by(3, _ => node - 1 - rng.below(min(node, 100)))
    :tangle => List.filled_by(2, _ => rng.below(node))
  }
}

pub fn Shape.edges(self, count: Size) -> List<Edge> {
  var rng = random.new(1), edges = List<Edge>()
  for to in 1..count {
    for from in sources(self, to, count, edit rng) {
      edges.push(Edge { from, to, cost: rng.below(1_000) })
    }
  }

  edges
}

// Returns the positions of that many different edges, in no particular order.
pub fn pick_barriers(edge_count: Size, count: Size) -> List<Int> {
  var rng = random.new(2), positions = List.filled_by(edge_count, edge => edge)
  rng.shuffle(edit positions)
  positions.truncate(count)
  positions
}
