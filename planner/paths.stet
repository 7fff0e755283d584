// Lemmas about paths between groups of nodes. None of this is compiled.

import ../fusion { Edge, Route, feeds, has_detour, is_route, leads_to }

internal proof fn starts_anywhere(edges: [Edge], group_of: [Int], group: Int) {
  claim leads_to(edges, group_of, group, group)

  is_witness(edges, group_of, Route { stages: [group] }, group, group)
}

internal proof fn takes_one_step(edges: [Edge], group_of: [Int], from: Int, to: Int) {
  require feeds(edges, group_of, from, to)
  claim leads_to(edges, group_of, from, to)

  is_witness(edges, group_of, Route { stages: [from, to] }, from, to)
}

internal proof fn joins_up(edges: [Edge], group_of: [Int], from: Int, middle: Int, to: Int) {
  require leads_to(edges, group_of, from, middle), leads_to(edges, group_of, middle, to)
  claim leads_to(edges, group_of, from, to)

  prove every first: Route {
    every second: Route {
      if is_route(first, edges, group_of, from, middle)
          and is_route(second, edges, group_of, middle, to) {
        leads_to(edges, group_of, from, to)
      }
    }
  } by {
    is_witness(edges, group_of, Route { stages: first.stages + second.stages }, from, to)
  }
}

// If time never runs backward along an edge, it doesn't along a path.
internal proof fn keeps_time(
  edges: [Edge],
  group_of: [Int],
  from: Int,
  to: Int,
  time: fn(Int) -> Int,
) {
  require every edge in edges {
    if group_of.get(edge.from) is some(a) and group_of.get(edge.to) is some(b) {
      time(a) <= time(b)
    }
  }

  claim if leads_to(edges, group_of, from, to) { time(from) <= time(to) }

  prove every route: Route {
    if is_route(route, edges, group_of, from, to) { time(from) <= time(to) }
  } by {
    prove every i in 0..route.stages.size { time(from) <= time(route.stages[i]) }
  }
}

// A path is still there after groups have been renamed or merged, or the edges put in another
// order.
internal proof fn survives(
  edges: [Edge],
  group_of: [Int],
  new_edges: [Edge],
  new_group_of: [Int],
  rename: fn(Int) -> Int,
) {
  require every edge in edges { new_edges.has(edge) }
  require every node, group in group_of { new_group_of.get(node) == rename(group) }
  claim every from: Int {
    every to: Int {
      if leads_to(edges, group_of, from, to) {
        leads_to(new_edges, new_group_of, rename(from), rename(to))
      }
    }
  } by {
    prove every route: Route {
      if is_route(route, edges, group_of, from, to) {
        leads_to(new_edges, new_group_of, rename(from), rename(to))
      }
    } by {
      is_witness(
        new_edges,
        new_group_of,
        Route { stages: route.stages.map(rename) },
        rename(from),
        rename(to),
      )
    }
  }
}

internal proof fn ignores_order(edges: [Edge], others: [Edge], group_of: [Int]) {
  require is_permutation(edges, others)
  claim every from: Int {
    every to: Int {
      has_detour(edges, group_of, from, to) == has_detour(others, group_of, from, to)
    }
  }

  // A path along one list is a path along the other.
  survives(edges, group_of, others, group_of, group => group)

  // And the other way around.
  survives(others, group_of, edges, group_of, group => group)
}

internal proof fn has_first_step(edges: [Edge], group_of: [Int], from: Int, to: Int) {
  spec has_step = any next in group_of {
    next != from and feeds(edges, group_of, from, next) and leads_to(edges, group_of, next, to)
  }

  require from != to, leads_to(edges, group_of, from, to)

  claim has_step

  prove every route: Route {
    if is_route(route, edges, group_of, from, to) { has_step }
  } by {
    at = route.stages.find_where(stage => stage != from) else 0
    prove at > 0 and route.stages[at - 1] == from and feeds(edges, group_of, from, route.stages[at])
    is_witness(edges, group_of, Route { stages: route.stages[at..] }, route.stages[at], to)
  }
}

internal proof fn has_last_step(edges: [Edge], group_of: [Int], from: Int, to: Int) {
  spec has_step = any previous in group_of {
    previous != to
      and feeds(edges, group_of, previous, to)
      and leads_to(edges, group_of, from, previous)
  }

  require from != to, leads_to(edges, group_of, from, to)

  claim has_step

  prove every route: Route {
    if is_route(route, edges, group_of, from, to) { has_step }
  } by {
    at = route.stages.find_where(stage => stage == to) else 0
    prove at > 0 and route.stages[at] == to and feeds(edges, group_of, route.stages[at - 1], to)
    is_witness(edges, group_of, Route { stages: route.stages[..at] }, from, route.stages[at - 1])
  }
}

proof fn is_witness(edges: [Edge], group_of: [Int], route: Route, from: Int, to: Int) {
  require is_route(route, edges, group_of, from, to)
  claim leads_to(edges, group_of, from, to)
}
