import ../tests/helpers { edge, sized }

test "zero is allowed as a size, a cost and a limit" {
  check_ranges(sized([0, 0]), [edge(0, 1, 0)], 0)
}

test "a negative number is refused, and its place is named" {
  expect check_ranges(sized([]), [], -1) fails :negative_limit
  expect check_ranges(sized([1, -1]), [], 5) fails :negative_size(1)
  expect check_ranges(sized([1, 1]), [edge(0, 1), edge(0, 1, -1)], 5) fails :negative_cost(1)
}

test "both ends of an edge have to be nodes" {
  missing = each(-1, 2, 1 << 32, Int.min_value())
  expect check_ranges(sized([1, 1]), [edge(0, 1), edge(missing, 1)], 5) fails :dangling_edge(1)
  expect check_ranges(sized([1, 1]), [edge(0, missing)], 5) fails :dangling_edge(0)
}

test "a node comes after those that it waits for" {
  expect run_order(0, []).is_empty()
  expect run_order(3, [edge(2, 0), edge(0, 1), edge(2, 1)]) == [2, 0, 1]
}

test "a cycle is reported in the direction of its edges" {
  expect run_order(1, [edge(0, 0)]) fails :cyclic([0])
  expect run_order(4, [edge(0, 1), edge(1, 2), edge(2, 3), edge(3, 1)]) fails :cyclic([2, 3, 1])
}
