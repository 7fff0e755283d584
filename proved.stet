// A generic function is proved for the types and closures that it's given. This file gives `fuse` a
// test that can stand for any other: an arbitrary set of the ordered pairs of kinds that pass.

import ./fusion { Edge, Node, Plan }

pub fn fuse_with_any_test(
  nodes: [Node<Int>],
  edges: [Edge],
  max_size: Int,
  allowed: Set<(Int, Int)>,
  results: [Int],
  max_values: Int?,
  barriers: [Int],
) -> Plan {
  fusion.fuse(nodes, edges, max_size, (a, b) => allowed.has((a, b)), results, max_values, barriers)
}
