// Fuses large graphs of each shape, and prints the times. An argument sets the number of nodes.

import fusion { Node }
import ./shapes { Shape }

fn run(shape: Shape, count: Size, max_size: Int) {
  edges = shape.edges(count)

  // One node in a hundred can't share a stage with the others.
  nodes = List.filled_by(count, node => Node { kind: node % 100 == 50, size: 1 })
  start = Clock.monotonic()
  plan = fusion.fuse(nodes, edges, max_size, (a, b) => a == b)
  elapsed = Clock.monotonic() - start
  Console.print("{shape}, limit {max_size}: {plan.stages.size} stages in {elapsed.ms()} ms")

  is_sound = plan.stages.sum(stage => stage.nodes.size) == count
    and plan.stages.all(stage => stage.nodes.size <= max_size)
    and edges.all(edge => plan.stage_of[edge.from] <= plan.stage_of[edge.to])
    and plan.saving + plan.unfused.sum(left => edges[left.edge].cost)
      == edges.sum(edge => edge.cost)
  if not is_sound { panic("the plan breaks a rule") }
}

fn main() {
  var count: Size = 50_000
  if Env.args() is [argument] {
    count = Size.of(argument.to_int() else -1) else panic("the argument is a count")
  }

  for shape in Shape.all {
    for max_size in [16, count] { run(shape, count, max_size) }
  }
}
