// Worked cases for which merges are made, and for the reasons that the other edges are given.

import fusion { Reason, Stage }
import ./helpers { Graph, edge, listing, members, reasons, sized }

test "parallel edges are each ranked by their own cost" {
  plan = Graph { node_count: 3, edges: [(0, 1, 3), (0, 1, 3), (1, 2, 5)] }.plan(max_size: 2)
  expect members(plan) == [[0], [1, 2]] and plan.saving == 5
  expect reasons(plan) == [(0, :too_large), (1, :too_large)]
}

test "the choice is greedy, though another plan would save more" {
  plan = Graph { node_count: 4, edges: [(0, 1, 4), (1, 2, 5), (2, 3, 4)] }.plan(max_size: 2)
  expect members(plan) == [[0], [1, 2], [3]] and plan.saving == 5
  expect reasons(plan) == [(0, :too_large), (2, :too_large)]
}

test "nodes of no size merge under a size limit of zero" {
  plan = fusion.fuse(sized([0, 0, 1]), [edge(0, 1, 2), edge(1, 2, 9)], 0, (_, _) => true)
  expect members(plan) == [[0, 1], [2]] and plan.saving == 2
  expect reasons(plan) == [(1, :too_large)]
}

fn triangle_of_hosts() -> Graph {
  Graph { node_count: 3, edges: [(0, 1, 1), (1, 2, 1), (0, 2, 9)], hosts: [0, 1, 2] }
}

test "kinds are an earlier reason than a stage in between" {
  plan = triangle_of_hosts().plan(max_size: 2)
  expect members(plan) == [[0], [1], [2]] and plan.saving == 0
  expect plan.unfused.map(left => "{left.reason}") == [
    "nodes 0 and 1 can't share a stage",
    "nodes 1 and 2 can't share a stage",
    "nodes 0 and 2 can't share a stage",
  ]
}

test "size is an earlier reason than kinds" {
  plan = triangle_of_hosts().plan(max_size: 1)
  expect members(plan) == [[0], [1], [2]] and plan.saving == 0
  expect reasons(plan) == [(0, :too_large), (1, :too_large), (2, :too_large)]
  expect "{Reason.too_large}" == "the merged stage would be over the size limit"
}

test "two readers of one value don't merge if there's no edge between them" {
  plan = Graph { node_count: 3, edges: [(0, 1, 5), (0, 2, 5)] }.plan(barriers: [0, 1])
  expect plan.stages == [
    Stage { nodes: [0], size: 1, outputs: [0, 1], writes: [0] },
    Stage { nodes: [1], size: 1, inputs: [0], reads: [0], writes: [1] },
    Stage { nodes: [2], size: 1, inputs: [1], reads: [0], writes: [2] },
  ]
  expect reasons(plan) == [(0, :barrier(0)), (1, :barrier(1))] and plan.saving == 0
}

test "many refused edges get another turn once their count falls, and the first wins the tie" {
  var graph = Graph { node_count: 42, edges: [(0, 1, 1)] }
  for reader in 2..42 { graph.edges.push((1, reader, 9)) }
  plan = graph.plan(max_values: 2)
  expect plan.stages.size == 40 and plan.saving == 10
  expect listing(plan)[0] == ([0, 1, 2], [], [1, 2])
  expect plan.stages[1..].all(stage => stage.nodes.size == 1)
  expect reasons(plan) == List.filled_by(39, at => (2 + at, Reason.too_many_values(3)))
}
