// Makes the scripts' graphs. A shape says which nodes are joined, and the costs are chosen apart
// from that.

import fusion { Edge }
import random

// The basic shapes tend to make a search for cycles quadratic. The everyday ones are those that a
// compiler meets, with a long path that many edges pass over, or a node with very many edges.
pub type Family = basic | everyday

pub table Shape  | family: Family {
  chain          | :basic
  fan_out        | :basic
  fan_in         | :basic
  fork_join      | :basic
  residual       | :basic
  nested_skips   | :basic
  grid           | :basic
  layered        | :basic
  tangle         | :basic
  softmax        | :everyday
  training_step  | :everyday
  clipped_step   | :everyday
  long_skips     | :everyday
  broom          | :everyday
  residual_broom | :everyday
}

pub fn Family.shapes(self) -> List<Shape> { Shape.all.filter(shape => shape.family == self) }

// Which edges are the costliest. `scattered` looks random, but comes from a formula, so that a
// plan's figures can be worked out elsewhere.
pub type Costs = random | scattered | longest | shortest | earliest | latest | last_listed | equal

// The last few nodes have no edges, if the shape doesn't divide the count evenly.
pub fn Shape.edges(self, count: Size, costs: Costs) -> List<Edge> {
  var rng = random.new(1), edges = List<Edge>()
  for at, (from, to) in @pairs(count) {
    cost: Int = match costs {
      :random => rng.below(1_000)
      :scattered => at * at % 1009
      :longest => (to - from).abs()
      :shortest => count - (to - from).abs()
      :earliest => count - to
      :latest => to
      :last_listed => at
      :equal => 1
    }

    edges.push(Edge { from, to, cost })
  }

  edges
}

// Returns the positions of that many different edges, in no particular order.
pub fn pick_barriers(edge_count: Size, count: Size) -> List<Int> {
  var rng = random.new(2), positions = List.filled_by(edge_count, edge => edge)
  rng.shuffle(edit positions)
  positions.truncate(count)
  positions
}

// Returns the two ends of each edge.
fn Shape.pairs(self, count: Size) -> List<(Int, Int)> {
  var rng = random.new(3)
  last = count - 1
  match self {
    :chain => chain(count)
    :fan_out => fed_by(count, _ => [0])
    :fan_in => fan_in(count)
    :fork_join => fed_by(last, _ => [0]) + fan_in(count)
    :residual =>
      fed_by(count, node => if node % 4 == 0 { [node - 1, node - 4] } else { [node - 1] })
    :nested_skips =>
      fed_by(count, node => if node > count / 2 { [node - 1, last - node] } else { [node - 1] })
    :grid => fed_by(count, node => if node >= 300 { [node - 1, node - 300] } else { [node - 1] })
    :layered => fed_by(count, node => List.filled_by(3, _ => node - 1 - rng.below(min(node, 100))))
    :tangle => fed_by(count, node => List.filled_by(2, _ => rng.below(node)))
    :softmax => softmax(count / 3)
    :training_step => training_step(count / 6, is_clipped: false)
    :clipped_step => training_step(count / 6, is_clipped: true)
    :long_skips => chain(count) + List.filled_by(count / 2, i => (Int(i), i + count / 2))
    :broom => broom(count / 2)
    :residual_broom => List.filled_by(count / 8 - 1, i => (4 * i, 4 * i + 4)) + broom(count / 2)
  }
}

// `sources` gives the nodes that one waits for. They have lower numbers, so node 0 isn't asked
// about.
fn fed_by(count: Int, sources: fn(Int) -> List<Int>) -> List<(Int, Int)> {
  var pairs = List<(Int, Int)>()
  for to in 1..count {
    for from in sources(to) { pairs.push((from, to)) }
  }

  pairs
}

fn chain(count: Size) -> List<(Int, Int)> { fed_by(count, node => [node - 1]) }

fn fan_in(count: Size) -> List<(Int, Int)> {
  fed_by(count, node => if node == count - 1 { List.filled_by(node, source => source) } else { [] })
}

// A chain whose last node feeds as many more.
fn broom(length: Size) -> List<(Int, Int)> {
  chain(length) + List.filled_by(length, i => (length - 1, length + i))
}

// Adds up the values one at a time, and then divides each by the total.
fn softmax(width: Int) -> List<(Int, Int)> {
  (sums, quotients) = (width, 2 * width)
  var pairs = List<(Int, Int)>()
  for i in 0..width {
    pairs.push((i, sums + i))
    if i > 0 { pairs.push((sums + i - 1, sums + i)) }
  }

  for i in 0..width {
    pairs.extend([(i, quotients + i), (quotients - 1, quotients + i)])
  }

  pairs
}

// Runs forward through the layers, and then backward to update their weights, which are the first
// nodes. With clipping, each update also waits for the norm of the gradients.
fn training_step(layers: Int, is_clipped: Bool) -> List<(Int, Int)> {
  var pairs = List<(Int, Int)>()
  for weight in 0..layers {
    forward = layers + weight
    pairs.push((weight, forward))
    if weight > 0 { pairs.push((forward - 1, forward)) }
    if weight > 0 and weight % 4 == 0 { pairs.push((forward - 4, forward)) }
  }

  norm = 6 * layers - 1
  for step in 0..layers {
    (weight, forward, backward) = (layers - 1 - step, 2 * layers - 1 - step, 2 * layers + step)
    (gradient, update, square) = (3 * layers + step, 4 * layers + step, 5 * layers + step)
    pairs.extend([(backward - 1, backward), (weight, backward)])
    pairs.extend([(backward, gradient), (forward, gradient), (gradient, update), (weight, update)])
    if step > 0 and step % 4 == 0 { pairs.push((backward - 4, backward)) }
    if is_clipped and square < norm {
      pairs.extend([(gradient, square), (square, norm), (norm, update)])
    }
  }

  pairs
}
