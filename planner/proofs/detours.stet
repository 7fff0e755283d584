// Shows that a merge can only end a detour by combining two links. So those are the only links that
// have to be tried again.

part of group_graph

proof fn detours_remain(
  before: GroupGraph,
  after: GroupGraph,
  from: Int,
  to: Int,
  kept: Int,
  combined: [Int],
) {
  spec edges = before.edges

  require before.is_valid(), before.has_link(from, to), kept == from or kept == to
  require 0 <= from < max_count, 0 <= to < max_count
  require after.group_of == after_merge(before.group_of, from, to, kept)
  require lists_combined(combined, before.links.forward, from, to)

  claim keeps_detours(edges, before.group_of, after.group_of, combined)

  prove every position, edge in edges {
    if is_first_edge(edges, after.group_of, position)
        and is_bypassed(edge, edges, before.group_of) {
      is_bypassed(edge, edges, after.group_of) or combined.has(position)
    }
  } by {
    start = before.group_of[edge.from]
    end = before.group_of[edge.to]
    prove before.has_link(start, end) and link(before.links.forward, start, end) == position
    detour_remains(before, start, end, from, to, kept)

    // No link that's combined with this one has an earlier edge.
    prove 0 <= start < max_count and 0 <= end < max_count
    if start == from or start == to {
      prove if link(before.links.forward, from, end) is some(first) { position <= first }
      prove if link(before.links.forward, to, end) is some(first) { position <= first }
    } else if end == from or end == to {
      prove if link(before.links.forward, start, from) is some(first) { position <= first }
      prove if link(before.links.forward, start, to) is some(first) { position <= first }
    }
  }
}

// The link from `start` to `end` had a detour. Once `from` and `to` have merged, it either has one
// still, or has been combined with another link.
proof fn detour_remains(graph: GroupGraph, start: Int, end: Int, from: Int, to: Int, kept: Int) {
  spec edges = graph.edges
  spec after = after_merge(graph.group_of, from, to, kept)
  spec new_start = renamed(start, from, to, kept)
  spec new_end = renamed(end, from, to, kept)
  spec is_combined = (new_start == kept and graph.has_link(from, end) and graph.has_link(to, end))
    or (new_end == kept and graph.has_link(start, from) and graph.has_link(start, to))
  spec remains = has_detour(edges, after, new_start, new_end)

  require graph.is_valid(), graph.has_link(from, to), kept == from or kept == to
  require graph.has_link(start, end),
    has_detour(edges, graph.group_of, start, end),
    new_start != new_end

  claim is_combined or remains

  middle = graph.group_of.first_where(
    group => runs_between(edges, graph.group_of, start, group, end)
  ) else 0
  prove graph.group_of.has(middle) and runs_between(edges, graph.group_of, start, middle, end)
  if renamed(middle, from, to, kept) == new_start {
    // The detour now begins with the group after the middle one, unless that's the end.
    paths.has_first_step(edges, graph.group_of, middle, end)
    prove every next in graph.group_of {
      if next != middle
          and feeds(edges, graph.group_of, middle, next)
          and leads_to(edges, graph.group_of, next, end) {
        is_combined or remains
      }
    } by {
      prove graph.has_link(middle, next)
      paths_lead_forward(graph, start, middle)
      paths.takes_one_step(edges, graph.group_of, middle, next)
      paths.joins_up(edges, graph.group_of, start, middle, next)
      if next != end { stays_between(graph, start, next, end, from, to, kept) }
    }
  } else if renamed(middle, from, to, kept) == new_end {
    // Likewise, it now ends with the group before the middle one.
    paths.has_last_step(edges, graph.group_of, start, middle)
    prove every previous in graph.group_of {
      if previous != middle
          and feeds(edges, graph.group_of, previous, middle)
          and leads_to(edges, graph.group_of, start, previous) {
        is_combined or remains
      }
    } by {
      prove graph.has_link(previous, middle)
      paths_lead_forward(graph, middle, end)

      // That group leads to the end, by way of the middle one.
      paths.takes_one_step(edges, graph.group_of, previous, middle)
      paths.joins_up(edges, graph.group_of, previous, middle, end)
      if previous != start { stays_between(graph, start, previous, end, from, to, kept) }
    }
  } else {
    stays_between(graph, start, middle, end, from, to, kept)
  }
}

proof fn stays_between(
  graph: GroupGraph,
  start: Int,
  middle: Int,
  end: Int,
  from: Int,
  to: Int,
  kept: Int,
) {
  spec after = after_merge(graph.group_of, from, to, kept)
  spec new_start = renamed(start, from, to, kept)
  spec new_middle = renamed(middle, from, to, kept)
  spec new_end = renamed(end, from, to, kept)

  require graph.group_of.has(middle), new_middle != new_start, new_middle != new_end
  require leads_to(graph.edges, graph.group_of, start, middle),
    leads_to(graph.edges, graph.group_of, middle, end)
  require graph.is_valid(), graph.group_of.has(start), graph.group_of.has(end)

  claim has_detour(graph.edges, after, new_start, new_end)

  paths.survives(
    graph.edges,
    graph.group_of,
    graph.edges,
    after,
    group => renamed(group, from, to, kept),
  )
}

proof fn paths_lead_forward(graph: GroupGraph, from: Int, to: Int) {
  require graph.is_valid(), leads_to(graph.edges, graph.group_of, from, to)
  claim graph.order.place(from) <= graph.order.place(to)

  paths.keeps_time(graph.edges, graph.group_of, from, to, group => graph.order.place(group))
}

spec fn renamed(group: Int, from: Int, to: Int, kept: Int) -> Int {
  if group == from or group == to { kept } else { group }
}
