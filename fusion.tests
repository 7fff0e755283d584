import ./tests/helpers { edge, sized }

fn any_kinds(_a: Int, _b: Int) -> Bool { true }

test "an empty graph has an empty plan" {
  expect fuse(sized([]), [], 0, any_kinds)
    == Plan { stages: [], stage_of: [], unfused: [], saving: 0 }
}

test "stages and their nodes are in running order, however the nodes were numbered" {
  plan = fuse(sized([1, 2, 1, 2]), [edge(3, 2, 8), edge(2, 1, 1), edge(1, 0, 7)], 3, any_kinds)
  expect plan.stages == [
    Stage { nodes: [3, 2], size: 3, outputs: [1], writes: [2] },
    Stage { nodes: [1, 0], size: 3, inputs: [1], reads: [2], writes: [0] },
  ]
  expect plan.stage_of == [1, 1, 0, 0]
  expect plan.unfused == [UnfusedEdge { edge: 1, reason: :too_large }]
  expect plan.saving == 15
}

test "a step that has to run in the middle keeps its neighbors apart" {
  kinds: List<Text> = ["gpu", "cpu", "gpu"]
  nodes = kinds.map(kind => Node { kind, size: 1 })
  plan = fuse(nodes, [edge(0, 1, 1), edge(1, 2, 1), edge(0, 2, 99)], 9, (a, b) => a == b)
  expect plan.stage_of == [0, 1, 2] and plan.saving == 0
  expect plan.unfused.map(left => left.reason)
    == [:incompatible(0, 1), :incompatible(1, 2), :would_cycle(1)]
}

test "a reason is about the finished stages, and not about when the edge was first refused" {
  plan = fuse(sized([1, 1, 1]), [edge(0, 2, 9), edge(0, 1, 2), edge(1, 2, 1)], 2, any_kinds)
  expect plan.unfused[0] == UnfusedEdge { edge: 0, reason: :too_large }
}

test "a node that's over the limit stays alone, even beside one of no size" {
  plan = fuse(sized([9, 0]), [edge(0, 1, 1)], 5, any_kinds)
  expect plan.stages.map(stage => stage.size) == [9, 0]
}

test "the largest sizes and costs don't overflow" {
  most = Int.max_value()
  edges = [edge(0, 1, most), edge(0, 1, most), edge(1, 2, most)]
  plan = fuse(sized([most - 1, 1, most]), edges, most, any_kinds)
  expect plan.stage_of == [0, 0, 1] and plan.saving == i128(most) * 2
}

test "invalid input is refused, even a cycle that would fit in one stage" {
  expect fuse(sized([1]), [edge(0, 1, 1)], 9, any_kinds) fails :dangling_edge(0)
  expect fuse(sized([1, 1]), [edge(0, 1, 1), edge(1, 0, 1)], 9, any_kinds) fails :cyclic([1, 0])
}

test "reasons and failures read as sentences" {
  expect "{Reason.would_cycle(2)}" == "stage 2 has to run in between"
  expect "{InvalidInput.cyclic([1, 0])}" == "nodes [1, 0] form a cycle"
}

test "each failure names its place" {
  expect "{InvalidInput.negative_limit}" == "the size limit is negative"
  expect "{InvalidInput.negative_size(3)}" == "node 3 has a negative size"
  expect "{InvalidInput.negative_cost(4)}" == "edge 4 has a negative cost"
  expect "{InvalidInput.dangling_edge(5)}" == "edge 5 refers to a node that doesn't exist"
  expect "{InvalidInput.graph_too_large}" == "the graph has more than 2^30 nodes or edges"
}

test "of several faults, the first is reported" {
  edges = [edge(0, 0, 1), edge(0, 1, -1), edge(0, 2, -1)]
  expect fuse(sized([-1, -1]), edges, -1, any_kinds) fails :negative_limit
  expect fuse(sized([-1, -1]), edges, 0, any_kinds) fails :negative_size(0)
  expect fuse(sized([1, 1]), edges, 0, any_kinds) fails :negative_cost(1)
  expect fuse(sized([1]), edges, 0, any_kinds) fails :dangling_edge(1)
}

// A kind is a tensor's axes, in order. A vector only goes with a matrix that starts with its axis.
fn have_same_axis(a: Map<Text, Int>, b: Map<Text, Int>) -> Bool {
  a.size != 1 or b.size != 2 or a.keys()[0] == b.keys()[0]
}

// test/inexact_kinds.sh shows that the Maps themselves are refused.
test "kinds that are equal, but that the test tells apart, can be given by position" {
  by_rows = Map<Text, Int>.of_pairs([("row", 4), ("column", 8)])
  by_columns = Map<Text, Int>.of_pairs([("column", 8), ("row", 4)])
  vector = Map<Text, Int>.of_pairs([("row", 4)])
  layouts = [by_rows, by_columns, vector]
  nodes = List.filled_by(layouts.size, kind => Node<Int> { kind, size: 1 })
  edges = [edge(0, 1, 2), edge(1, 2, 1)]
  plan = fuse(nodes, edges, 9, (a, b) => have_same_axis(layouts[a], layouts[b]))
  expect plan.stage_of == [0, 0, 1]
}
