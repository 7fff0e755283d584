// Compares the package with a slow, plain version, and tests each plan against the rules in
// NOTES.md.

import fusion { Edge, Node, Plan }
import random

// Kinds are 0 to 3, and each ordered pair of them has a bit in `clashes`.
data Problem {
  nodes: List<Node<Int>>,
  edges: List<Edge>,
  max_size: Int,
  clashes: Int,
  results: List<Int> = [],
  max_values: Int? = none,
  barriers: List<Int> = [],
}

fn Problem.allows(self, a: Int, b: Int) -> Bool { (@clashes >> (a * 4 + b)) & 1 == 0 }

fn Problem.can_pair(self, a: Int, b: Int) -> Bool {
  @allows(@nodes[a].kind, @nodes[b].kind) and @allows(@nodes[b].kind, @nodes[a].kind)
}

fn indexes(count: Size) -> List<Int> { List.filled_by(count, index => index) }

fn Problem.has_path(self, stage_of: [Int], start: Int, goal: Int) -> Bool {
  var pending: List<Int> = [start], seen = Set<Int>()
  while pending.pop() is some(stage) {
    for edge in @edges {
      next = stage_of[edge.to]
      if stage_of[edge.from] == stage and next != stage and seen.add(next) { pending.push(next) }
    }
  }

  seen.has(goal)
}

fn Problem.is_result(self, node: Int) -> Bool {
  @results.has(node) or @edges.all(edge => edge.from != node)
}

fn Problem.reads(self, members: [Int]) -> List<Int> {
  entering = @edges.filter(edge => members.has(edge.to) and not members.has(edge.from))
  indexes(@nodes.size).filter(node => entering.any(edge => edge.from == node))
}

fn Problem.writes(self, members: [Int]) -> List<Int> {
  leaving = @edges.filter(edge => members.has(edge.from) and not members.has(edge.to))
  members.sorted().filter(node => @is_result(node) or leaving.any(edge => edge.from == node))
}

fn Problem.value_count(self, members: [Int]) -> Int { @reads(members).size + @writes(members).size }

fn Problem.has_too_many_values(self, members: [Int]) -> Bool {
  @max_values is some(most) and @value_count(members) > most
}

// The barriers that lead from one stage to another, which may be the same one, in rising order.
fn Problem.barriers_between(self, stage_of: [Int], from: Int, to: Int) -> List<Int> {
  @barriers
    .filter(edge => stage_of[@edges[edge].from] == from and stage_of[@edges[edge].to] == to)
    .sorted()
}

fn Problem.is_legal(self, stage_of: [Int], stage: Int) -> Bool {
  members = indexes(@nodes.size).filter(node => stage_of[node] == stage)
  (members.size == 1 or members.sum(node => @nodes[node].size) <= @max_size)
    and members.all(a => members.all(b => a == b or @can_pair(a, b)))
    and (members.size == 1 or not @has_too_many_values(members))
    and @barriers_between(stage_of, stage, stage).is_empty()
    and not @has_path(stage_of, stage, stage)
}

// Makes each merge to see whether it's legal, and returns the result of the costliest one that is.
fn Problem.best_merge(self, stage_of: [Int]) -> List<Int>? {
  var best: List<Int>? = none, best_cost = -1
  for edge in @edges {
    (from, to) = (stage_of[edge.from], stage_of[edge.to])
    if from == to or edge.cost <= best_cost { continue }
    merged = stage_of.map(stage => if stage == to { from } else { stage })
    if @is_legal(merged, from) {
      best = merged
      best_cost = edge.cost
    }
  }

  best
}

fn expect_same_as_model(problem: Problem, plan: Plan) {
  var model = indexes(problem.nodes.size)
  while problem.best_merge(model) is some(merged) { model = merged }
  expect model.map(stage => model.find(stage))
    == plan.stage_of.map(stage => plan.stage_of.find(stage))
}

fn expect_sound_stages(problem: Problem, plan: Plan) {
  schedule = plan.stages.flat_map(stage => stage.nodes)
  expect schedule.sorted() == indexes(problem.nodes.size)
  expect problem.edges.all(
    edge => schedule.find(edge.to) is some(at) and schedule[..at].has(edge.from)
  )

  var saving = 0
  for index, stage in plan.stages {
    expect not stage.nodes.is_empty() and stage.nodes.all(node => plan.stage_of[node] == index)
    expect problem.is_legal(plan.stage_of, index)
    expect stage.size == stage.nodes.sum(node => problem.nodes[node].size)

    starting = indexes(problem.edges.size).filter(edge => stage.nodes.has(problem.edges[edge].from))
    ending = indexes(problem.edges.size).filter(edge => stage.nodes.has(problem.edges[edge].to))
    expect stage.inputs == ending.filter(edge => not starting.has(edge))
    expect stage.outputs == starting.filter(edge => not ending.has(edge))
    expect stage.reads == problem.reads(stage.nodes) and stage.writes == problem.writes(stage.nodes)
    saving += starting.filter(edge => ending.has(edge)).sum(edge => problem.edges[edge].cost)
  }

  expect plan.saving == saving
}

// Runs the stages in order, giving each only its reads and keeping only its writes.
fn expect_run_gives_results(problem: Problem, plan: Plan) {
  var kept = Set<Int>()
  for stage in plan.stages {
    var at_hand = Set.of(stage.reads)
    expect kept.has_all(at_hand)
    for node in stage.nodes {
      expect problem.edges.all(edge => edge.to != node or at_hand.has(edge.from))
      at_hand.add(node)
    }

    expect stage.writes.all(node => at_hand.has(node))
    kept.extend(stage.writes)
  }

  expect indexes(problem.nodes.size).all(node => kept.has(node) or not problem.is_result(node))
}

fn expect_true_reasons(problem: Problem, plan: Plan) {
  expect plan.unfused.map(left => left.edge) == plan.stages.flat_map(stage => stage.inputs).sorted()
  expect problem.barriers.all(edge => plan.unfused.count(left => left.edge == edge) == 1)
  for left in plan.unfused {
    from = plan.stage_of[problem.edges[left.edge].from]
    to = plan.stage_of[problem.edges[left.edge].to]
    (earlier, later) = (plan.stages[from], plan.stages[to])
    fits = earlier.size + later.size <= problem.max_size
    can_mix = earlier.nodes.all(a => later.nodes.all(b => problem.can_pair(a, b)))
    barriers = problem.barriers_between(plan.stage_of, from, to)
    expect barriers.is_empty() or left.reason is :barrier(_)
    expect match left.reason {
      :barrier(edge) => if barriers.has(left.edge) {
        edge == left.edge
      } else {
        barriers.first() == edge
      }
      :too_large => not fits
      :incompatible(a, b) =>
        fits and earlier.nodes.has(a) and later.nodes.has(b) and not problem.can_pair(a, b)
      :would_cycle(middle) => fits
        and can_mix
        and problem.has_path(plan.stage_of, from, middle)
        and problem.has_path(plan.stage_of, middle, to)
      :too_many_values(count) => fits
        and can_mix
        and not problem.has_path(
          plan.stage_of.map(at => if at == to { from } else { at }),
          from,
          from,
        )
        and count == problem.value_count(earlier.nodes + later.nodes)
        and problem.has_too_many_values(earlier.nodes + later.nodes)
    }
  }
}

fn expect_right_plan(problem: Problem) {
  plan = fusion.fuse(
    problem.nodes,
    problem.edges,
    problem.max_size,
    (a, b) => problem.allows(a, b),
    problem.results,
    problem.max_values,
    problem.barriers,
  )
  expect_sound_stages(problem, plan)
  expect_run_gives_results(problem, plan)
  expect_true_reasons(problem, plan)
  expect_same_as_model(problem, plan)
}

// The nodes are numbered in no particular order, and there are ties, zeros and parallel edges.
fn random_problem(seed: Int, node_count: Size) -> Problem {
  var rng = random.new(seed), numbering = indexes(node_count), edges = List<Edge>(), clashes = 0
  rng.shuffle(edit numbering)
  longest_edge = 1 + rng.below(node_count)
  for _ in 0..rng.below(3 * node_count) {
    from = rng.below(node_count - 1)
    to = from + 1 + rng.below(min(longest_edge, node_count - from - 1))
    edges.push(Edge { from: numbering[from], to: numbering[to], cost: rng.below(12) })
  }

  for _ in 0..rng.below(4) { clashes |= 1 << rng.below(16) }
  nodes = List.filled_by(node_count, _ => Node<Int> { kind: rng.below(4), size: rng.below(4) })
  max_size = rng.below(2 * node_count)
  results = List.filled_by(rng.below(4), _ => Int(rng.below(node_count)))
  Problem { nodes, edges, max_size, clashes, results }
}

test "small random graphs" {
  for seed in 0..2_000 { expect_right_plan(random_problem(seed, 2 + seed % 12)) }
}

// The seed is a parameter here, so that `stet test --for` goes on to new graphs.
test "a random graph from any seed" (seed: u32) {
  expect_right_plan(random_problem(seed, 2 + seed % 30))
}

test "larger random graphs" {
  for seed in 0..60 { expect_right_plan(random_problem(seed, 60)) }
}

// The size limit is often loose, so that the value limit is what decides.
fn limited_problem(seed: Int, node_count: Size) -> Problem {
  var problem = random_problem(seed, node_count), rng = random.new(seed + 1)
  problem.max_values = rng.below(9)
  if rng.below(2) == 0 { problem.max_size = 3 * node_count }
  problem
}

test "small random graphs with a value limit" {
  for seed in 0..2_000 { expect_right_plan(limited_problem(seed, 2 + seed % 12)) }
}

test "a random graph with a value limit, from any seed" (seed: u32) {
  expect_right_plan(limited_problem(seed, 2 + seed % 30))
}

test "larger random graphs with a value limit" {
  for seed in 0..60 { expect_right_plan(limited_problem(seed, 60)) }
}

// A stage that has this many refused edges only tries some of them again as it grows.
test "larger random graphs with a value limit, where one node feeds many" {
  for seed in 0..30 {
    var problem = limited_problem(seed, 20), rng = random.new(seed + 3)
    for reader in 20..70 {
      problem.nodes.push(problem.nodes[0])
      problem.edges.push(Edge { from: 0, to: reader, cost: 12 })
      if rng.below(3) == 0 {
        problem.edges.push(Edge { from: rng.below(20), to: reader, cost: 0 })
      }
    }

    expect_right_plan(problem)
  }
}

// Half have a value limit. The other rules are often loose, so that the barriers are what decides.
fn barred_problem(seed: Int, node_count: Size) -> Problem {
  var problem = limited_problem(seed, node_count), rng = random.new(seed + 2)
  if rng.below(2) == 0 { problem.max_values = none }
  if rng.below(2) == 0 { problem.clashes = 0 }
  if problem.edges.is_empty() { return problem }
  for _ in 0..=rng.below(node_count / 2) { problem.barriers.push(rng.below(problem.edges.size)) }
  problem
}

test "small random graphs with barriers" {
  for seed in 0..2_000 { expect_right_plan(barred_problem(seed, 2 + seed % 12)) }
}

test "a random graph with barriers, from any seed" (seed: u32) {
  expect_right_plan(barred_problem(seed, 2 + seed % 30))
}

test "larger random graphs with barriers" {
  for seed in 0..60 { expect_right_plan(barred_problem(seed, 60)) }
}

test "every graph of four nodes" {
  (max_size, clashes) = each((2, 0), (3, 0), (4, 1 << 1), (4, 1 << 6))
  expect_right_for_four_nodes(max_size, clashes, max_values: none)
}

test "every graph of four nodes, with a value limit" {
  expect_right_for_four_nodes(max_size: each(3, 4), clashes: 0, max_values: each(1, 2))
}

test "every graph of four nodes, with a barrier" {
  expect_right_for_four_nodes(max_size: 4, clashes: 0, max_values: none, barrier: each(0..6))
}

// Each of the six possible edges is missing or has one of three costs. `barrier` is one of the six.
fn expect_right_for_four_nodes(
  max_size: Int,
  clashes: Int,
  max_values: Int?,
  barrier: Int? = none,
) {
  nodes = indexes(4).map(kind => Node { kind, size: 1 })
  for code in 0..1 << 12 {
    var edges = List<Edge>(), barriers = List<Int>()
    for at, (from, to) in [(0, 1), (0, 2), (0, 3), (1, 2), (1, 3), (2, 3)] {
      cost = (code >> (2 * at)) & 3
      if cost == 0 { continue }
      if barrier == at { barriers.push(edges.size) }
      edges.push(Edge { from, to, cost })
    }

    expect_right_plan(Problem { nodes, edges, max_size, clashes, max_values, barriers })
  }
}

type Small = Int where 0 <= it < 6

test "a graph is refused only with a real cycle to show" (drawn: List<(Small, Small, u8)>) {
  edges = drawn.map(((from, to, cost)) => Edge { from, to, cost })
  nodes = List.filled(6, Node { kind: 0, size: 1 })
  expect_right_plan(Problem { nodes, edges, max_size: 3, clashes: 0 }) catch :cyclic(cycle) {
    expect not cycle.is_empty()
    for at, node in cycle {
      expect edges.any(edge => edge.from == node and edge.to == cycle[(at + 1) % cycle.size])
    }
  }
}
