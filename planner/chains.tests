// The nodes run in the order of their numbers.
fn chains_of(node_count: Size, pairs: [(Int, Int)]) -> Chains {
  var sources = List.filled(node_count, Neighbors())
  for position, (from, to) in pairs { sources[to][from] = position }
  edges = pairs.map(((from, to)) => Edge { from, to, cost: 1 })
  order = Order.new(List.filled_by(node_count, node => u32(node)))
  Chains.find(
    sources,
    order,
    allowance: 0,
    proof_only(edges),
    proof_only(range_list(0, node_count)),
  )
}

test "the longest path is one chain, whatever passes over it or branches off it" {
  chains = chains_of(7, [(0, 5), (0, 1), (1, 2), (1, 3), (3, 4), (4, 5), (1, 5)])
  expect chains.chain_of[..6].filter(chain => chain != 0) == [chains.chain_of[2]]
  expect chains.chain_of[6] is none
}

test "a merged group stays on the chain that was found first" {
  var chains = chains_of(5, [(0, 1), (1, 2), (0, 3)])
  (kept, absorbed) = each((0, 3), (3, 0), (0, 4), (4, 0))
  chains.merge(kept, absorbed)
  expect chains.chain_of[kept] == 0 and chains.chain_of[absorbed] is none
}
