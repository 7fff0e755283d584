fn tally_of(node_count: Size, pairs: [(Int, Int)], results: [Int] = []) -> Tally {
  Tally.new(node_count, pairs.map(((from, to)) => Edge { from, to, cost: 1 }), results)
}

test "a value that stays inside isn't counted, unless it's a result" {
  expect tally_of(2, [(0, 1), (0, 1)]).count_together(0, 1) == 1
  expect tally_of(2, [(0, 1), (0, 1)], results: [0, 0, 1]).count_together(0, 1) == 2
}

test "a value that both groups read is counted once" {
  expect tally_of(3, [(0, 1), (0, 2), (1, 2)]).count_together(1, 2) == 2
}

test "a value is written until its last reader has joined" {
  var tally = tally_of(4, [(0, 1), (0, 2), (0, 3), (1, 2), (2, 3)])
  (kept, absorbed) = each((0, 1), (1, 0))
  tally.merge(kept, absorbed)
  expect tally.count_together(kept, 2) == 2
  tally.merge(kept, 2)
  expect tally.count_together(kept, 3) == 1
}
