fn tally_of(node_count: Size, pairs: [(Int, Int)], results: [Int] = []) -> Tally {
  Tally.new(node_count, pairs.map(((from, to)) => Edge { from, to, cost: 1 }), results)
}

test "a value that stays inside isn't counted, unless it's a result" {
  expect tally_of(2, [(0, 1), (0, 1)]).count_together(0, 1) == 1
  expect tally_of(2, [(0, 1), (0, 1)], results: [0, 0, 1]).count_together(0, 1) == 2
}

test "a value that both groups read is counted once" {
  expect tally_of(3, [(0, 1), (0, 2), (1, 2)]).count_together(1, 2) == 2
}

test "a value is written until its last reader has joined" {
  var tally = tally_of(4, [(0, 1), (0, 2), (0, 3), (1, 2), (2, 3)])
  (kept, absorbed) = each((0, 1), (1, 0))
  tally.merge(kept, absorbed)
  expect tally.count_together(kept, 2) == 2
  tally.merge(kept, 2)
  expect tally.count_together(kept, 3) == 1
}

test "growing back along a chain doesn't help the nodes that it feeds" {
  var tally = tally_of(6, [(0, 1), (1, 2), (2, 3), (2, 4), (2, 5), (0, 5)])
  tally.index_holders()
  expect not tally.would_shrink(2, 1)
  expect tally.find_helped(2, 1, max_listed: 9) is :only(helped)
    and helped.filter(group => group > 2) == [5]
  expect tally.find_helped(2, 1, max_listed: 1) is :any_group
}

type Small = Int where 0 <= it < 8

test "every group whose count falls is listed as helped" (drawn: List<(Small, Small)>) {
  pairs = drawn.filter(((a, b)) => a != b).map(((a, b)) => (Int(a), Int(b)))
  var tally = tally_of(8, pairs)
  for absorbed in 1..8 {
    before = tally
    helped: Helped = if tally.would_shrink(0, absorbed) {
      :any_group
    } else {
      tally.index_holders()
      tally.find_helped(0, absorbed, max_listed: 99)
    }

    tally.merge(0, absorbed)
    for other in absorbed + 1..8 {
      has_fallen = tally.count_together(0, other) < before.count_together(0, other)
      if helped is :only(listed) and has_fallen { expect listed.has(other) }
    }
  }
}
