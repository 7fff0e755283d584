// Makes graphs for the scripts, in shapes that a compiler meets every day. Each has a long path
// that many edges pass over, or a node with very many edges, or both.

import fusion { Edge }

pub type Workload = softmax | training_step | clipped_step | long_skips | broom | residual_broom

// Every edge costs 1. The last few nodes have none, if the shape doesn't divide the count evenly.
pub fn Workload.edges(self, count: Size) -> List<Edge> {
  pairs = match self {
    :softmax => softmax(count / 3)
    :training_step => training_step(count / 6, is_clipped: false)
    :clipped_step => training_step(count / 6, is_clipped: true)
    :long_skips => chain(count) + List.filled_by(count / 2, i => (Int(i), i + count / 2))
    :broom => broom(count / 2)
    :residual_broom => List.filled_by(count / 8 - 1, i => (4 * i, 4 * i + 4)) + broom(count / 2)
  }

  pairs.map(((from, to)) => Edge { from, to, cost: 1 })
}

// `cost` is given each edge's position too.
pub fn with_costs(edges: [Edge], cost: fn(Int, Edge) -> Int) -> List<Edge> {
  List.filled_by(edges.size, at => Edge { ..edges[at], cost: cost(at, edges[at]) })
}

fn chain(count: Size) -> List<(Int, Int)> { List.filled_by(count - 1, i => (i, i + 1)) }

// A chain whose last node feeds as many more.
fn broom(length: Size) -> List<(Int, Int)> {
  chain(length) + List.filled_by(length, i => (length - 1, length + i))
}

// Adds up the values one at a time, and then divides each by the total.
fn softmax(width: Int) -> List<(Int, Int)> {
  (sums, quotients) = (width, 2 * width)
  var pairs = List<(Int, Int)>()
  for i in 0..width {
    pairs.push((i, sums + i))
    if i > 0 { pairs.push((sums + i - 1, sums + i)) }
  }

  for i in 0..width {
    pairs.extend([(i, quotients + i), (quotients - 1, quotients + i)])
  }

  pairs
}

// Runs forward through the layers, and then backward to update their weights, which are the first
// nodes. With clipping, each update also waits for the norm of the gradients.
fn training_step(layers: Int, is_clipped: Bool) -> List<(Int, Int)> {
  var pairs = List<(Int, Int)>()
  for weight in 0..layers {
    forward = layers + weight
    pairs.push((weight, forward))
    if weight > 0 { pairs.push((forward - 1, forward)) }
    if weight > 0 and weight % 4 == 0 { pairs.push((forward - 4, forward)) }
  }

  norm = 6 * layers - 1
  for step in 0..layers {
    (weight, forward, backward) = (layers - 1 - step, 2 * layers - 1 - step, 2 * layers + step)
    (gradient, update, square) = (3 * layers + step, 4 * layers + step, 5 * layers + step)
    pairs.extend([(backward - 1, backward), (weight, backward)])
    pairs.extend([(backward, gradient), (forward, gradient), (gradient, update), (weight, update)])
    if step > 0 and step % 4 == 0 { pairs.push((backward - 4, backward)) }
    if is_clipped and square < norm {
      pairs.extend([(gradient, square), (square, norm), (norm, update)])
    }
  }

  pairs
}
