// Nodes 0 to 2 become one group and nodes 3 to 5 another, and only the given two nodes clash.
test "kinds that either group gains after a comparison are compared too" {
  clash = (each(0..3), each(3..6))
  nodes = List.filled_by(6, kind => Node<Int> { kind, size: 1 })
  var partition = Partition.new(nodes), compared = Comparisons.new()
  partition.merge(0, 1, nodes)
  partition.merge(3, 4, nodes)
  expect compared.can_merge(0, 3, partition, nodes, (a, b) => (a, b) != clash)
    == (clash.0 == 2 or clash.1 == 5)

  partition.merge(0, 2, nodes)
  expect compared.can_merge(0, 3, partition, nodes, (a, b) => (a, b) != clash) == (clash.1 == 5)

  partition.merge(3, 5, nodes)
  expect not compared.can_merge(0, 3, partition, nodes, (a, b) => (a, b) != clash)
}
