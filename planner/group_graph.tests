import random

// The nodes run in the order of their numbers.
fn graph_of(node_count: Size, pairs: [(Int, Int)]) -> GroupGraph {
  edges = pairs.map(((from, to)) => Edge { from, to, cost: 1 })
  GroupGraph.new(edges, List.filled_by(node_count, node => u32(node)))
}

test "a detour blocks a merge until all of it has joined the ends" {
  var graph = graph_of(4, [(0, 3), (0, 1), (1, 2), (2, 3)])
  expect graph.try_merge(0, 3, kept: 0) is none
  expect graph.try_merge(0, 1, kept: 1) is some([])
  expect graph.find_detour(1, 3) == 2
  expect graph.try_merge(2, 3, kept: 2) is some([0])
  expect graph.find_detour(1, 2) is none
}

test "a merge can make a detour where the nodes had no path" {
  var graph = graph_of(4, [(0, 2), (0, 3), (1, 2), (1, 3)])
  kept = each(0, 2)
  expect graph.find_detour(1, 3) is none
  expect graph.try_merge(0, 2, kept) is not none
  expect graph.find_detour(1, 3) == kept
}

test "parallel edges are one link, and not a detour" {
  var graph = graph_of(2, [(0, 1), (0, 1)])
  expect graph.first_edge(0, 1) == 0 and graph.first_edge(1, 0) is none
  expect graph.try_merge(0, 1, kept: 0) is some([])
  expect graph.first_edge(0, 0) is none
}

type Small = Int where 0 <= it < 8

test "every link leads to a later group, whatever is merged" (drawn: List<(Small, Small, Bool)>) {
  steps = drawn.filter(((a, b, _)) => a != b)
  pairs = steps.map(((a, b, _)) => (Int(min(a, b)), Int(max(a, b))))
  var graph = graph_of(8, pairs), group_of = List.filled_by(8, node => node)
  for at, (a, b) in pairs {
    (from, to) = (group_of[a], group_of[b])
    kept = if steps[at].2 { from } else { to }
    if from == to or graph.try_merge(from, to, kept) is none { continue }
    group_of = group_of.map(group => if group == from or group == to { kept } else { group })
    for (start, end) in pairs.map(((x, y)) => (group_of[x], group_of[y])) {
      expect start == end or graph.order.label(start) < graph.order.label(end)
    }
  }
}

fn GroupGraph.has_path(self, from: Int, to: Int) -> Bool {
  var pending: List<Int> = [from], seen = Set<Int>()
  while pending.pop() is some(group) {
    pending.extend(@links.forward[group].keys().filter(next => seen.add(next)))
  }

  seen.has(to)
}

// Small graphs seldom use up their allowance, so this one's is cut.
test "a search finds just the real detours, however often the chains are found" {
  allowance = each(0, 30, 300)
  for seed in 0..100 {
    var rng = random.new(seed)
    pairs = List.filled_by(40 + seed, _ => {
      from = rng.below(39)
      (Int(from), from + 1 + rng.below(39 - from))
    })

    var graph = graph_of(40, pairs), group_of = List.filled_by(40, node => node)
    graph.chains = Chains.new(40, allowance)

    // This uses up the first allowance, so that the chains are found early on.
    graph.chains.pay_for(allowance, graph.links.backward, graph.order, graph.edges, graph.group_of)
    for (a, b) in pairs {
      (from, to) = (group_of[a], group_of[b])
      if from == to { continue }
      if graph.find_detour(from, to) is some(middle) {
        expect graph.has_path(from, middle) and graph.has_path(middle, to)
        continue
      }

      expect graph.links.forward[from].all((next, _) => not graph.has_path(next, to))
      kept = if rng.below(2) == 0 { from } else { to }
      expect graph.try_merge(from, to, kept) is not none
      group_of = group_of.map(group => if group == from or group == to { kept } else { group })
    }
  }
}
