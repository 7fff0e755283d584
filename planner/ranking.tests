import ../tests/helpers { edge }

test "the barriers come first, once each, and then the costliest edges, with ties in their order" {
  edges = [edge(0, 1, 3), edge(1, 2, 0), edge(2, 3, Int.max_value()), edge(3, 4, 9), edge(4, 5, 3)]
  ranking = Ranking.new(edges, [3, 1, 3])
  expect ranking.barriers == [1, 3]
  expect ranking.edges == [1, 3, 2, 0, 4].map(index => edges[index])
}
