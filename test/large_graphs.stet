// Fuses large graphs of each basic shape, and prints the times. An argument sets the number of
// nodes.

import fusion { Node, Stage }
import ./shapes { Family, Shape }

fn has_too_many_values(stage: Stage, max_values: Int?) -> Bool {
  max_values is some(most) and stage.reads.size + stage.writes.size > most
}

fn run(shape: Shape, count: Size, max_size: Int, max_values: Int? = none, barrier_count: Size = 0) {
  edges = shape.edges(count, :random)
  barriers = shapes.pick_barriers(edges.size, barrier_count)

  // One node in a hundred can't share a stage with the others.
  nodes = List.filled_by(count, node => Node { kind: node % 100 == 50, size: 1 })
  start = Clock.monotonic()
  plan = fusion.fuse(
    nodes,
    edges,
    max_size,
    (a, b) => a == b,
    max_values: max_values,
    barriers: barriers,
  )
  elapsed = Clock.monotonic() - start
  values = if max_values is some(most) { " and {most} values" } else { "" }
  barred = if barriers.is_empty() { "" } else { ", {barriers.size} barriers" }
  Console.print(
    "{shape}, limit {max_size}{values}{barred}: {plan.stages.size} stages in {elapsed.ms()} ms"
  )

  is_sound = plan.stages.sum(stage => stage.nodes.size) == count
    and plan.stages.all(stage => stage.nodes.size <= max_size)
    and plan.stages.all(
      stage => stage.nodes.size == 1 or not has_too_many_values(stage, max_values)
    )
    and edges.all(edge => plan.stage_of[edge.from] <= plan.stage_of[edge.to])
    and barriers.all(at => plan.stage_of[edges[at].from] < plan.stage_of[edges[at].to])
    and plan.saving + plan.unfused.sum(left => edges[left.edge].cost)
      == edges.sum(edge => edge.cost)
  if not is_sound { panic("the plan breaks a rule") }
}

fn main() {
  var count: Size = 50_000
  if Env.args() is [argument] {
    count = Size.of(argument.to_int() else -1) else panic("the argument is a count")
  }

  for shape in Family.basic.shapes() {
    for max_size in [16, count] { run(shape, count, max_size) }
    run(shape, count, count, max_values: 8)
    run(shape, count, count, barrier_count: count / 25)
  }

  for shape in [Shape.chain, :residual] { run(shape, 250_000, 250_000, max_values: 8) }
  run(:residual, 250_000, 250_000, barrier_count: 10_000)
  run(:residual, 250_000, 250_000, max_values: 8, barrier_count: 10_000)
}
