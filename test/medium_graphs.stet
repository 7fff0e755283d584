// Compares plans with a plain version's, on graphs that are too large for the model in tests/. Only
// these are large enough for long searches, and for the order of the groups to run out of labels.

import fusion { Edge, Node }
import random
import ./shapes { Family }

const node_count = 1_000

// Kinds 1 and 2 can't be together, and nor can two nodes of kind 3.
fn can_share(a: Int, b: Int) -> Bool { (a, b) != (1, 2) and (a, b) != (3, 3) }

data Stage {
  size: Int = 0,
  kinds: Set<Int> = Set(),
  successors: List<Int> = [],
  members: List<Int> = [],
}

fn describe_stages(nodes: [Node<Int>], edges: [Edge], stage_of: [Int]) -> List<Stage> {
  var stages = List.filled(nodes.size, Stage {})
  for index, node in nodes {
    stages[stage_of[index]].size += node.size
    stages[stage_of[index]].members.push(index)
    _ = stages[stage_of[index]].kinds.add(node.kind)
  }

  for edge in edges {
    (from, to) = (stage_of[edge.from], stage_of[edge.to])
    if from != to { stages[from].successors.push(to) }
  }

  stages
}

fn has_detour(stages: [Stage], from: Int, to: Int) -> Bool {
  var pending = stages[from].successors.filter(next => next != to)
  var is_seen = List.filled(stages.size, false)
  while pending.pop() is some(stage) {
    if stage == to { return true }
    if not replace(edit is_seen[stage], true) { pending.extend(stages[stage].successors) }
  }

  false
}

fn can_merge(stages: [Stage], from: Int, to: Int, max_size: Int) -> Bool {
  from != to
    and stages[from].size + stages[to].size <= max_size
    and stages[from].kinds.all(a => stages[to].kinds.all(b => can_share(a, b) and can_share(b, a)))
    and not has_detour(stages, from, to)
}

data Neighbors { sources: List<Int> = [], readers: List<Int> = [] }

fn list_neighbors(edges: [Edge]) -> List<Neighbors> {
  var neighbors = List.filled(node_count, Neighbors {})
  for edge in edges {
    neighbors[edge.to].sources.push(edge.from)
    neighbors[edge.from].readers.push(edge.to)
  }

  neighbors
}

fn value_count(members: [Int], neighbors: [Neighbors]) -> Int {
  inside = Set.of(members)
  reads = Set.of(members.flat_map(node => neighbors[node].sources)).difference(inside)
  reads.size + members.count(node => {
    readers = neighbors[node].readers
    readers.is_empty() or readers.any(reader => not inside.has(reader))
  })
}

fn would_fuse(edge: Edge, stage_of: [Int], merged: [Int]) -> Bool {
  merged.has(stage_of[edge.from]) and merged.has(stage_of[edge.to])
}

// After each merge, it starts again from the costliest edge, and remembers nothing.
fn plain_stages(
  nodes: [Node<Int>],
  edges: [Edge],
  max_size: Int,
  max_values: Int?,
  barriers: [Int],
) -> List<Int> {
  neighbors = list_neighbors(edges)
  ranked = edges.sorted_by(edge => -edge.cost)
  var stage_of = List.filled_by(nodes.size, node => node)
  loop {
    stages = describe_stages(nodes, edges, stage_of)
    best = ranked.first_where(edge => {
      (start, end) = (stage_of[edge.from], stage_of[edge.to])
      if start == end { return false }
      if barriers.any(at => would_fuse(edges[at], stage_of, [start, end])) { return false }
      if max_values is some(most)
          and value_count(stages[start].members + stages[end].members, neighbors) > most {
        return false
      }

      can_merge(stages, start, end, max_size)
    }) else return stage_of

    (from, to) = (stage_of[best.from], stage_of[best.to])
    stage_of = stage_of.map(stage => if stage == to { from } else { stage })
  }
}

// Names each node's stage by the first node in it.
fn first_nodes(stage_of: [Int]) -> List<Int?> { stage_of.map(stage => stage_of.find(stage)) }

fn compare(
  name: Str,
  given: [Edge],
  max_size: Int,
  max_values: Int? = none,
  barrier_count: Size = 0,
) {
  var rng = random.new(max_size), numbering = List.filled_by(node_count, node => node)
  rng.shuffle(edit numbering)
  edges = given.map(edge => Edge { ..edge, from: numbering[edge.from], to: numbering[edge.to] })
  nodes = List.filled_by(node_count, _ => Node<Int> {
    kind: if rng.below(20) == 0 { 1 + rng.below(3) } else { 0 },
    size: rng.below(4),
  })

  barriers = List.filled_by(barrier_count, _ => Int(rng.below(edges.size)))
  plan = fusion.fuse(nodes, edges, max_size, can_share, max_values: max_values, barriers: barriers)
  expected = plain_stages(nodes, edges, max_size, max_values, barriers)
  if first_nodes(plan.stage_of) != first_nodes(expected) {
    values = if max_values is some(most) { " and {most} values" } else { "" }
    panic(
      "the stages differ for {name}, with {barrier_count} barriers, a limit of {max_size}{values}"
    )
  }
}

fn main() {
  for shape in Family.basic.shapes() {
    edges = shape.edges(node_count, :random)
    for max_size in [8, 100, 3 * node_count] { compare(shape.name, edges, max_size) }
    for max_values in [3, 8] { compare(shape.name, edges, 100, max_values) }
    compare(shape.name, edges, 3 * node_count, barrier_count: 40)
    compare(shape.name, edges, 100, max_values: 8, barrier_count: 40)
  }

  for shape in Family.everyday.shapes() {
    edges = shape.edges(node_count, :last_listed)
    compare(shape.name, edges, 16, barrier_count: 40)
    compare(shape.name, edges, 3 * node_count, max_values: 8)
  }
}
