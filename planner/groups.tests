fn of_kinds(kinds: [Int]) -> List<Node<Int>> { kinds.map(kind => Node { kind, size: 2 }) }

test "a merge moves the members and their sizes, and keeps one sample of each kind" {
  nodes = of_kinds([7, 8, 7, 9])
  var partition = Partition.new(nodes)
  partition.merge(1, 2, nodes)
  partition.merge(0, 1, nodes)
  expect partition.group_of == [0, 0, 0, 3]
  expect partition.groups[0] == Group { members: [0, 1, 2], size: 6, samples: [0, 1] }
  expect partition.groups[1].members.is_empty() and partition.groups[2].members.is_empty()
}

test "two groups may fill the limit exactly" {
  groups = Partition.new(of_kinds([0, 0])).groups
  expect groups[0].fits_with(groups[1], 4) and not groups[0].fits_with(groups[1], 3)
}

test "sizes whose sum overflows don't fit" {
  huge = Group { members: [0], size: Int.max_value(), samples: [0] }
  expect not huge.fits_with(huge, Int.max_value())
}

test "a newcomer has to suit every member" {
  nodes = of_kinds([0, 1, 2])
  var partition = Partition.new(nodes)
  expect partition.groups[1].clash_with(partition.groups[2], nodes, are_close) is none
  partition.merge(1, 0, nodes)
  expect partition.groups[1].clash_with(partition.groups[2], nodes, are_close) == (0, 2)
}

fn are_close(a: Int, b: Int) -> Bool { (a - b).abs() <= 1 }

test "the test has to pass in both orders, and for two nodes of one kind" {
  nodes = of_kinds([0, 1, 1])
  groups = Partition.new(nodes).groups
  expect groups[0].clash_with(groups[1], nodes, (a, b) => a <= b) == (0, 1)
  expect groups[0].clash_with(groups[1], nodes, (a, b) => a >= b) == (0, 1)
  expect groups[1].clash_with(groups[2], nodes, (a, b) => a != b) == (1, 2)
}
