// Plans large everyday graphs whose answers are known, and fails if one takes ten seconds.

import fusion { Edge, Node, Plan }
import ./shapes { Shape }

fn timed_plan(
  name: Str,
  node_count: Size,
  edges: [Edge],
  max_size: Int = 1_000_000,
  max_values: Int? = none,
  barriers: [Int] = [],
) -> Plan {
  nodes = List.filled(node_count, Node { kind: 0, size: 1 })
  start = Clock.monotonic()
  plan = fusion.fuse(nodes, edges, max_size, (a, b) => a == b, [], max_values, barriers)
  elapsed = Clock.monotonic() - start
  Console.print("{name}: {plan.stages.size} stages in {elapsed.ms()} ms")
  if elapsed >= 10s { panic("the plan took too long") }
  plan
}

fn check(is_right: Bool) {
  if not is_right { panic("the plan is wrong") }
}

// How many stages and unfused edges there are, and the saving.
fn totals(plan: Plan) -> (Int, Int, i128) { (plan.stages.size, plan.unfused.size, plan.saving) }

fn detour_count(plan: Plan) -> Int { plan.unfused.count(left => left.reason is :would_cycle(_)) }

fn plan_softmax() {
  edges = Shape.softmax.edges(249_999, :scattered)
  by_size = timed_plan("softmax, limit 16", 249_999, edges, max_size: 16)
  check(totals(by_size) == (101_821, 185_153, 81_573_420) and detour_count(by_size) == 48_545)
  by_values = timed_plan("softmax, 8 values", 249_999, edges, max_values: 8)
  check(totals(by_values) == (101_003, 184_333, 80_882_927) and detour_count(by_values) == 83_331)
}

fn plan_training_step() {
  layers = 41_666
  edges = Shape.training_step.edges(6 * layers, :longest)
  whole = timed_plan("training step", 6 * layers, edges)
  check(totals(whole) == (41_667, 0, 19_096_777_775))
  check(whole.stage_of[..5 * layers].all(stage => stage == whole.stage_of[0]))
  by_size = timed_plan("training step, limit 100", 6 * layers, edges, max_size: 100)
  check(totals(by_size) == (43_762, 129_140, 5_211_656_900))
}

fn plan_clipped_step() {
  plan = timed_plan("clipped step", 249_996, Shape.clipped_step.edges(249_996, :equal))
  check(totals(plan) == (1, 0, 479_154))
}

fn plan_steps_timed_apart() {
  count = 250_000
  var edges = Shape.long_skips.edges(count, :equal)

  // The chain's own edges come first. They're the barriers, and cost more than the skips.
  barriers = List.filled_by(count - 1, at => at)
  for at in barriers { edges[at].cost = 2 }
  plan = timed_plan("long skips, barriers", count, edges, barriers: barriers)
  check(totals(plan) == (count, 374_999, 0))
  for left in plan.unfused {
    Edge { from, to, .. } = edges[left.edge]
    check(
      if left.edge < barriers.size {
        left.reason == :barrier(left.edge)
      } else {
        left.reason is :would_cycle(middle) and plan.stage_of[from] < middle < plan.stage_of[to]
      }
    )
  }
}

fn plan_broom() {
  edges = Shape.broom.edges(50_000, :last_listed)
  plan = timed_plan("broom, 8 values", 50_000, edges, max_values: 8)
  check(totals(plan) == (24_994, 24_993, 312_812_466))
  check((plan.stage_of[..25_000] + plan.stage_of.last_items(7)).all(stage => stage == 0))
  check(plan.unfused.all(left => left.reason == :too_many_values(9)))
}

fn main() {
  plan_softmax()
  plan_training_step()
  plan_clipped_step()
  plan_steps_timed_apart()
  plan_broom()
}
