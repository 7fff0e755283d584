// Merges nodes of size 1, given edges as (from, to, cost) that lead to higher numbers.
fn merged(node_count: Size, triples: [(Int, Int, Int)], max_size: Int) -> List<List<Int>> {
  nodes = List.filled(node_count, Node { kind: 0, size: 1 })
  edges = triples.map(((from, to, cost)) => Edge { from, to, cost })
  run_order = List.filled_by(node_count, node => u32(node))
  var limit = ValueLimit.new(node_count, edges, [], none)
  ranking = Ranking.new(edges, [])
  (partition, _) = merge_all(nodes, ranking, run_order, max_size, (_, _) => true, edit limit)
  partition.groups
    .map(group => group.members.sorted())
    .filter(members => not members.is_empty())
    .sorted()
}

test "the costliest edge is fused first" {
  expect merged(3, [(0, 1, 4), (1, 2, 5)], max_size: 2) == [[0], [1, 2]]
}

test "a tie goes to the edge that's listed first" {
  expect merged(3, [(0, 1, 5), (1, 2, 5)], max_size: 2) == [[0, 1], [2]]
  expect merged(3, [(1, 2, 5), (0, 1, 5)], max_size: 2) == [[0], [1, 2]]
}

test "an edge that costs nothing is fused too" {
  expect merged(2, [(0, 1, 0)], max_size: 2) == [[0, 1]]
}

test "two nodes aren't merged around a third" {
  expect merged(3, [(0, 2, 9), (0, 1, 2), (1, 2, 1)], max_size: 2) == [[0, 1], [2]]
}

test "once its detour is gone, a refused edge goes ahead of cheaper ones" {
  edges = [(0, 2, 10), (0, 1, 5), (2, 3, 3), (1, 2, 1)]
  expect merged(4, edges, max_size: 3) == [[0, 1, 2], [3]]
}
