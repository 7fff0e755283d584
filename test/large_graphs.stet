// Fuses large graphs, in shapes that tend to make such a search quadratic, and prints the times.
// An argument sets the number of nodes.

import fusion { Edge, Node }
import random

type Shape = chain | fan_out | fan_in | fork_join | residual | training | grid | layered | tangle

// Returns the nodes that one waits for. They all have lower numbers, so node 0 isn't asked about.
fn sources(shape: Shape, node: Int, count: Int, edit rng: random.Rng) -> List<Int> {
  is_last = node == count - 1
  match shape {
    :chain => [node - 1]
    :fan_out => [0]
    :fan_in => if is_last { List.filled_by(node, source => source) } else { [] }
    :fork_join => if is_last { List.filled_by(node, source => source) } else { [0] }
    :residual => if node % 4 == 0 { [node - 1, node - 4] } else { [node - 1] }
    :training => if node > count / 2 { [node - 1, count - 1 - node] } else { [node - 1] }
    :grid => if node >= 300 { [node - 1, node - 300] } else { [node - 1] }
    :layered => List.filled_by(3, _ => node - 1 - rng.below(min(node, 100)))
    :tangle => List.filled_by(2, _ => rng.below(node))
  }
}

fn run(shape: Shape, count: Size, max_size: Int) {
  var rng = random.new(1), edges = List<Edge>()
  for to in 1..count {
    for from in sources(shape, to, count, edit rng) {
      edges.push(Edge { from, to, cost: rng.below(1_000) })
    }
  }

  // One node in a hundred can't share a stage with the others.
  nodes = List.filled_by(count, node => Node { kind: node % 100 == 50, size: 1 })
  start = Clock.monotonic()
  plan = fusion.fuse(nodes, edges, max_size, (a, b) => a == b)
  elapsed = Clock.monotonic() - start
  Console.print("{shape}, limit {max_size}: {plan.stages.size} stages in {elapsed.ms()} ms")

  is_sound = plan.stages.sum(stage => stage.nodes.size) == count
    and plan.stages.all(stage => stage.nodes.size <= max_size)
    and edges.all(edge => plan.stage_of[edge.from] <= plan.stage_of[edge.to])
    and plan.saving + plan.unfused.sum(left => edges[left.edge].cost)
      == edges.sum(edge => edge.cost)
  if not is_sound { panic("the plan breaks a rule") }
}

fn main() {
  var count: Size = 50_000
  if Env.args() is [argument] {
    count = Size.of(argument.to_int() else -1) else panic("the argument is a count")
  }

  for shape in Shape.all {
    for max_size in [16, count] { run(shape, count, max_size) }
  }
}
