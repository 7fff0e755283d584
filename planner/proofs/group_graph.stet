// The definitions and lemmas that show that a GroupGraph never has a cycle.

part of group_graph

// This is all that's true of a graph, whatever order its groups are in.
spec fn GroupGraph.is_consistent(self) -> Bool {
  count = @group_of.size
  @order.is_valid()
    and @order.capacity() == count <= max_count
    and @search.is_tidy(count)
    and (every group in @group_of { @order.has(group) and @group_of.get(group) == group })
    and @links.are_for(count)
    and stand_for(@links.forward, @edges, @group_of)
    and @chains.are_for(count)
    and @chains.are_true(@edges, @group_of)
}

// Searching

spec fn GroupGraph.has_ended_forward(self, from: Int, to: Int) -> Bool {
  @search.forward.has_ended(@links.forward, @links.backward, @order, from, to)
}

spec fn GroupGraph.has_ended_backward(self, from: Int, to: Int) -> Bool {
  @search.backward.has_ended(@links.backward, @links.forward, @order, to, from)
}

// A path from `from` goes on along any link, and so does a path to `to`, backward.
proof fn follows_links(graph: GroupGraph, from: Int, to: Int) {
  spec edges = graph.edges
  spec group_of = graph.group_of

  require graph.is_consistent()

  claim leads_to(edges, group_of, from, from) and leads_to(edges, group_of, to, to)
  claim every a: Int {
    every b: Int {
      if graph.has_link(a, b) {
        (if leads_to(edges, group_of, from, a) { leads_to(edges, group_of, from, b) })
          and if leads_to(edges, group_of, b, to) { leads_to(edges, group_of, a, to) }
      }
    }
  } by {
    paths.takes_one_step(edges, group_of, a, b)
    if leads_to(edges, group_of, from, a) { paths.joins_up(edges, group_of, from, a, b) }

    // The same goes for the backward side.
    if leads_to(edges, group_of, b, to) { paths.joins_up(edges, group_of, a, b, to) }
  }

  paths.starts_anywhere(edges, group_of, from)
  paths.starts_anywhere(edges, group_of, to)  // The backward side starts here.
}

// Each side only reaches groups along paths from its end, so they meet on a path between the two.
proof fn meets_on_detour(graph: GroupGraph, from: Int, middle: Int, to: Int) {
  spec forward = graph.search.forward
  spec backward = graph.search.backward

  require graph.is_valid(), graph.has_link(from, to)
  require graph.search.has_met(from, middle, to, graph.links, graph.order, graph.chains)

  claim graph.is_detour(from, middle, to)

  follows_links(graph, from, to)
  follows_chains(graph, from, to)
  spreads(
    forward,
    graph.links.forward,
    forward.reached.size,
    group => leads_to(graph.edges, graph.group_of, from, group),
  )
  spreads(
    backward,
    graph.links.backward,
    backward.reached.size,
    group => leads_to(graph.edges, graph.group_of, group, to),
  )

  // This step only makes the proof quicker.
  prove graph.group_of.get(middle) == middle
}

// What holds of the start, and carries along links, holds of the first `count` groups reached.
proof fn spreads(side: Side, links: [Neighbors], count: Int, holds: fn(Int) -> Bool) {
  require 1 <= count <= side.reached.size, side.is_connected(links), holds(side.reached[0])
  require every a: Int {
    every b: Int {
      if holds(a) and link(links, a, b) is not none { holds(b) }
    }
  }

  decreases count
  claim every i in 0..count { holds(side.reached[i]) }

  if count > 1 { spreads(side, links, count - 1, holds) }
}

proof fn links_are_paths(graph: GroupGraph) {
  require graph.is_consistent()
  claim chains.are_sources(graph.links.backward, graph.edges, graph.group_of)

  prove every group, sources in graph.links.backward {
    every source, _ in sources {
      graph.has_link(source, group) and leads_to(graph.edges, graph.group_of, source, group)
    }
  } by {
    paths.takes_one_step(graph.edges, graph.group_of, source, group)
  }
}

// A path from `from` or to `to` also goes on along any chain.
proof fn follows_chains(graph: GroupGraph, from: Int, to: Int) {
  spec edges = graph.edges
  spec group_of = graph.group_of

  require graph.is_valid()

  claim every a: Int {
    every b: Int {
      if graph.chains.are_together(a, b) and graph.order.place(a) < graph.order.place(b) {
        (if leads_to(edges, group_of, from, a) { leads_to(edges, group_of, from, b) })
          and if leads_to(edges, group_of, b, to) { leads_to(edges, group_of, a, to) }
      }
    }
  } by {
    if leads_to(edges, group_of, b, a) { paths_lead_forward(graph, b, a) }
    if leads_to(edges, group_of, from, a) { paths.joins_up(edges, group_of, from, a, b) }

    // The same goes for the backward side.
    if leads_to(edges, group_of, b, to) { paths.joins_up(edges, group_of, a, b, to) }
  }
}

// When a side ends, every other group can run either before both ends or after both.
proof fn ending_rules_out_detours(graph: GroupGraph, from: Int, to: Int) {
  spec is_forward = graph.has_ended_forward(from, to)
  spec is_backward = graph.has_ended_backward(from, to)

  require graph.is_valid(), graph.has_link(from, to)

  claim if is_forward or is_backward { not has_detour(graph.edges, graph.group_of, from, to) }

  order.places_differ(graph.order)
  if is_forward {
    splits_in_two(
      graph,
      from,
      to,
      group => graph.search.forward.reached.has(group)
        or graph.order.place(group) > graph.order.place(to),
    )
  }

  if is_backward {
    splits_in_two(
      graph,
      from,
      to,
      group => not graph.search.backward.reached.has(group)
        and graph.order.place(group) > graph.order.place(from),
    )
  }
}

proof fn splits_in_two(graph: GroupGraph, from: Int, to: Int, is_later: fn(Int) -> Bool) {
  require graph.is_consistent()
  require every a: Int {
    every b: Int {
      if graph.has_link(a, b) {
        turn(a, from, to, is_later(a)) <= turn(b, from, to, is_later(b))
      }
    }
  }

  claim every middle in graph.group_of {
    not runs_between(graph.edges, graph.group_of, from, middle, to)
  } by {
    paths.keeps_time(
      graph.edges,
      graph.group_of,
      from,
      middle,
      group => turn(group, from, to, is_later(group)),
    )
    paths.keeps_time(
      graph.edges,
      graph.group_of,
      middle,
      to,
      group => turn(group, from, to, is_later(group)),
    )
  }
}

spec fn turn(group: Int, from: Int, to: Int, is_later: Bool) -> Int {
  if group == from or group == to { 0 } else if is_later { 1 } else { -1 }
}

// Merging

// No group is between these two, and every link but their own leads forward.
spec fn can_join(links: [Neighbors], order: Order, one: Int, other: Int) -> Bool {
  (every group: Int {
    if order.has(group) { not order.lies_between(group, one, other) }
  })
    and order.has(one)
    and order.has(other)
    and every a: Int {
      every b: Int {
        if link(links, a, b) is not none {
          order.has(a)
            and order.has(b)
            and (order.place(a) < order.place(b)
              or (a == one and b == other)
              or (a == other and b == one))
        }
      }
    }
}

proof fn meets_after_forward(
  forward: Side,
  links: Links,
  before: Order,
  after: Order,
  from: Int,
  to: Int,
) {
  require before.is_valid(), links.are_for(before.capacity())
  require lead_forward(links.forward, before), link(links.forward, from, to) is not none
  require forward.has_ended(links.forward, links.backward, before, from, to)
  require after.has_moved(before, forward.reached, to, true)
  claim can_join(links.forward, after, from, to)

  order.places_differ(before)
}

proof fn meets_after_backward(
  backward: Side,
  links: Links,
  before: Order,
  after: Order,
  from: Int,
  to: Int,
) {
  require before.is_valid(), links.are_for(before.capacity())
  require lead_forward(links.forward, before), link(links.forward, from, to) is not none
  require backward.has_ended(links.backward, links.forward, before, to, from)
  require after.has_moved(before, backward.reached, from, false)
  claim can_join(links.forward, after, from, to)

  order.places_differ(before)
}

proof fn still_stand_for(links: [Neighbors], before: GroupGraph, from: Int, to: Int, kept: Int) {
  require from != to, 0 <= from < max_count, 0 <= to < max_count
  require kept == from or kept == to, before.is_consistent()
  require are_joined(links, before.links.forward, kept, if kept == from { to } else { from })
  claim stand_for(links, before.edges, after_merge(before.group_of, from, to, kept))

  // An importer's proof needs this, to apply what's known of every Int to these groups.
  prove every group in before.group_of { 0 <= group < max_count }
}

proof fn still_lead_forward(
  links: [Neighbors],
  before: [Neighbors],
  after: Order,
  earlier: Order,
  kept: Int,
  absorbed: Int,
) {
  require kept != absorbed, earlier.is_valid(), can_join(before, earlier, kept, absorbed)
  require are_joined(links, before, kept, absorbed), after.has_removed(earlier, absorbed)
  claim lead_forward(links, after)
}
