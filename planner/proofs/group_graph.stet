// The definitions and lemmas that show that a GroupGraph never has a cycle.

part of group_graph

spec fn link(links: [Links], from: Int, to: Int) -> Int? {
  if 0 <= from < links.size and links[from].get(to) is some(first) { first } else { none }
}

spec fn earliest(a: Int?, b: Int?) -> Int? {
  if a is some(x) and b is some(y) { min(x, y) } else { a else b }
}

// This is all that's true of a graph, whatever order its groups are in.
spec fn GroupGraph.is_consistent(self) -> Bool {
  count = @group_of.size
  @order.is_valid()
    and @order.capacity() == count <= max_count
    and @forward.is_tidy(count)
    and @backward.is_tidy(count)
    and (every group in @group_of { @order.has(group) and @group_of.get(group) == group })
    and are_mirrored(@forward.links, @backward.links)
    and stand_for(@forward.links, @edges, @group_of)
    and @chains.are_for(count)
    and @chains.are_true(@edges, @group_of)
}

spec fn are_mirrored(links: [Links], opposite: [Links]) -> Bool {
  links.size == opposite.size and every a: Int {
    every b: Int { link(links, a, b) == link(opposite, b, a) }
  }
}

// Each edge between two groups has a link, and each link holds the first of its edges.
spec fn stand_for(links: [Links], edges: [Edge], group_of: [Int]) -> Bool {
  (every position, edge in edges {
    group_of.get(edge.from) is some(a)
      and group_of.get(edge.to) is some(b)
      and (a == b or (link(links, a, b) is some(first) and first <= position))
  })
    and every a: Int {
      every b: Int {
        if link(links, a, b) is some(first) {
          a != b
            and edges.get(first) is some(edge)
            and group_of.get(edge.from) == a
            and group_of.get(edge.to) == b
        }
      }
    }
}

spec fn lead_forward(links: [Links], order: Order) -> Bool {
  every a: Int {
    every b: Int {
      if link(links, a, b) is not none {
        order.has(a) and order.has(b) and order.place(a) < order.place(b)
      }
    }
  }
}

// Searching

// Every mark can be found from `reached`, and so can be cleared.
spec fn Side.is_tidy(self, group_count: Int) -> Bool {
  @links.size == group_count
    and @is_reached.size == group_count
    and @on_chain.size == group_count
    and (every group in @on_chain { 0 <= group < group_count })
    and @work >= 0
    and (every group in @reached { 0 <= group < group_count })
    and every group, is_reached in @is_reached { not is_reached or @reached.has(group) }
}

// What's been reached from the start is marked, lies between the ends, and has no link to the goal.
spec fn Side.has_marked(self, opposite: [Links], order: Order, start: Int, goal: Int) -> Bool {
  @is_tidy(opposite.size)
    and opposite.size == order.capacity() <= max_count
    and order.has(start)
    and order.has(goal)
    and @reached.size == 1 + @is_reached.count(is_reached => is_reached)
    and @reached.first() == start
    and every i in 1..@reached.size {
      group = @reached[i]
      @is_reached.get(group) == true
        and order.lies_between(group, start, goal)
        and link(opposite, goal, group) is none
    }
}

// Also, an expanded group's neighbors have been reached, if they lie between the ends.
spec fn Side.is_searching(self, opposite: [Links], order: Order, start: Int, goal: Int) -> Bool {
  @has_marked(opposite, order, start, goal)
    and @is_connected()
    and @expanded <= @reached.size
    and 0 <= @work <= @expanded * (1 << 32)
    and every i in 0..@expanded {
      every neighbor: Int {
        if link(@links, @reached[i], neighbor) is not none
            and order.lies_between(neighbor, start, goal) {
          @is_reached.get(neighbor) == true
        }
      }
    }
}

// Each group after the start was reached along a link from an earlier one.
spec fn Side.is_connected(self) -> Bool {
  every j in 1..@reached.size {
    any i in 0..j { link(@links, @reached[i], @reached[j]) is not none }
  }
}

spec fn Side.has_grown_from(self, before: Side) -> Bool {
  before.reached.is_prefix_of(@reached) and every group, was_reached in before.is_reached {
    @is_reached.get(group) == true or not was_reached
  }
}

// The group's neighbors at these positions have been reached, if they lie between the ends.
spec fn Side.has_followed(
  self,
  group: Int,
  first: Int,
  end: Int,
  order: Order,
  start: Int,
  goal: Int,
) -> Bool {
  0 <= group < @links.size and every at, neighbor in @links[group].keys() {
    if first <= at < end and order.lies_between(neighbor, start, goal) {
      @is_reached.get(neighbor) == true
    }
  }
}

spec fn Side.can_search(self, other: Side, order: Order, chains: Chains) -> Bool {
  order.is_valid()
    and chains.are_for(@links.size)
    and other.is_tidy(@links.size)
    and other.reached.size > 0
    and (every far in other.reached { order.has(far) })
    and every a: Int {
      every b: Int { link(@links, a, b) is none or order.has(b) }
    }
}

// This side has a link to the group, and the other has reached it, or has a link or a chain to it.
spec fn Side.meets_at(self, group: Int, other: Side, order: Order, chains: Chains) -> Bool {
  @reached.first() is some(start)
    and other.reached.first() is some(goal)
    and order.lies_between(group, start, goal)
    and (any near in @reached { link(@links, near, group) is not none })
    and (other.reached.has(group)
      or link(other.links, goal, group) is not none
      or any far in other.reached {
        chains.are_together(group, far) and order.lies_between(group, start, far)
      })
}

// No link leads out of what's been reached to a group between the ends, and only the start has one
// to the goal.
spec fn Side.has_ended(self, opposite: [Links], order: Order, start: Int, goal: Int) -> Bool {
  @reached.has(start) and every group in @reached {
    order.has(group)
      and (group == start
        or (order.lies_between(group, start, goal) and link(opposite, goal, group) is none))
      and every neighbor: Int {
        if link(@links, group, neighbor) is not none and order.lies_between(neighbor, start, goal) {
          @reached.has(neighbor)
        }
      }
  }
}

// A path from `from` goes on along any link, and so does a path to `to`, backward.
proof fn follows_links(graph: GroupGraph, from: Int, to: Int) {
  spec edges = graph.edges
  spec group_of = graph.group_of

  require graph.is_consistent()

  claim leads_to(edges, group_of, from, from) and leads_to(edges, group_of, to, to)
  claim every a: Int {
    every b: Int {
      if graph.has_link(a, b) {
        (if leads_to(edges, group_of, from, a) { leads_to(edges, group_of, from, b) })
          and if leads_to(edges, group_of, b, to) { leads_to(edges, group_of, a, to) }
      }
    }
  } by {
    paths.takes_one_step(edges, group_of, a, b)
    if leads_to(edges, group_of, from, a) { paths.joins_up(edges, group_of, from, a, b) }

    // The same goes for the backward side.
    if leads_to(edges, group_of, b, to) { paths.joins_up(edges, group_of, a, b, to) }
  }

  paths.starts_anywhere(edges, group_of, from)
  paths.starts_anywhere(edges, group_of, to)  // The backward side starts here.
}

// Each side only reaches groups along paths from its end, so they meet on a path between the two.
proof fn meets_on_detour(graph: GroupGraph, from: Int, middle: Int, to: Int) {
  spec forward = graph.forward
  spec backward = graph.backward

  require graph.is_valid(), graph.has_link(from, to)
  require forward.reached.first() == from, forward.is_connected()
  require backward.reached.first() == to, backward.is_connected()
  require every group in forward.reached { graph.order.place(group) < graph.order.place(to) }
  require every group in backward.reached { graph.order.place(group) > graph.order.place(from) }
  require forward.meets_at(middle, backward, graph.order, graph.chains)
    or backward.meets_at(middle, forward, graph.order, graph.chains)

  claim graph.is_detour(from, middle, to)

  follows_links(graph, from, to)
  follows_chains(graph, from, to)
  spreads(
    forward,
    forward.reached.size,
    group => leads_to(graph.edges, graph.group_of, from, group),
  )
  spreads(
    backward,
    backward.reached.size,
    group => leads_to(graph.edges, graph.group_of, group, to),
  )

  // This step only makes the proof quicker.
  prove graph.group_of.get(middle) == middle
}

// What holds of the start, and carries along links, holds of the first `count` groups reached.
proof fn spreads(side: Side, count: Int, holds: fn(Int) -> Bool) {
  require 1 <= count <= side.reached.size, side.is_connected(), holds(side.reached[0])
  require every a: Int {
    every b: Int {
      if holds(a) and link(side.links, a, b) is not none { holds(b) }
    }
  }

  decreases count
  claim every i in 0..count { holds(side.reached[i]) }

  if count > 1 { spreads(side, count - 1, holds) }
}

proof fn links_are_paths(graph: GroupGraph) {
  require graph.is_consistent()
  claim chains.are_sources(graph.backward.links, graph.edges, graph.group_of)

  prove every group, sources in graph.backward.links {
    every source, _ in sources {
      graph.has_link(source, group) and leads_to(graph.edges, graph.group_of, source, group)
    }
  } by {
    paths.takes_one_step(graph.edges, graph.group_of, source, group)
  }
}

// A path from `from` or to `to` also goes on along any chain.
proof fn follows_chains(graph: GroupGraph, from: Int, to: Int) {
  spec edges = graph.edges
  spec group_of = graph.group_of

  require graph.is_valid()

  claim every a: Int {
    every b: Int {
      if graph.chains.are_together(a, b) and graph.order.place(a) < graph.order.place(b) {
        (if leads_to(edges, group_of, from, a) { leads_to(edges, group_of, from, b) })
          and if leads_to(edges, group_of, b, to) { leads_to(edges, group_of, a, to) }
      }
    }
  } by {
    if leads_to(edges, group_of, b, a) { paths_lead_forward(graph, b, a) }
    if leads_to(edges, group_of, from, a) { paths.joins_up(edges, group_of, from, a, b) }

    // The same goes for the backward side.
    if leads_to(edges, group_of, b, to) { paths.joins_up(edges, group_of, a, b, to) }
  }
}

// When a side ends, every other group can run either before both ends or after both.
proof fn ending_rules_out_detours(graph: GroupGraph, from: Int, to: Int) {
  spec is_forward = graph.forward.has_ended(graph.backward.links, graph.order, from, to)
  spec is_backward = graph.backward.has_ended(graph.forward.links, graph.order, to, from)

  require graph.is_valid(), graph.has_link(from, to)

  claim if is_forward or is_backward { not has_detour(graph.edges, graph.group_of, from, to) }

  order.places_differ(graph.order)
  if is_forward {
    splits_in_two(
      graph,
      from,
      to,
      group => graph.forward.reached.has(group) or graph.order.place(group) > graph.order.place(to),
    )
  }

  if is_backward {
    splits_in_two(
      graph,
      from,
      to,
      group => not graph.backward.reached.has(group)
        and graph.order.place(group) > graph.order.place(from),
    )
  }
}

proof fn splits_in_two(graph: GroupGraph, from: Int, to: Int, is_later: fn(Int) -> Bool) {
  require graph.is_consistent()
  require every a: Int {
    every b: Int {
      if graph.has_link(a, b) {
        turn(a, from, to, is_later(a)) <= turn(b, from, to, is_later(b))
      }
    }
  }

  claim every middle in graph.group_of {
    not runs_between(graph.edges, graph.group_of, from, middle, to)
  } by {
    paths.keeps_time(
      graph.edges,
      graph.group_of,
      from,
      middle,
      group => turn(group, from, to, is_later(group)),
    )
    paths.keeps_time(
      graph.edges,
      graph.group_of,
      middle,
      to,
      group => turn(group, from, to, is_later(group)),
    )
  }
}

spec fn turn(group: Int, from: Int, to: Int, is_later: Bool) -> Int {
  if group == from or group == to { 0 } else if is_later { 1 } else { -1 }
}

// Merging

// No group is between these two, and every link but their own leads forward.
spec fn can_join(links: [Links], order: Order, one: Int, other: Int) -> Bool {
  (every group: Int {
    if order.has(group) { not order.lies_between(group, one, other) }
  })
    and order.has(one)
    and order.has(other)
    and every a: Int {
      every b: Int {
        if link(links, a, b) is not none {
          order.has(a)
            and order.has(b)
            and (order.place(a) < order.place(b)
              or (a == one and b == other)
              or (a == other and b == one))
        }
      }
    }
}

proof fn meets_after_forward(
  forward: Side,
  backward: Side,
  before: Order,
  after: Order,
  from: Int,
  to: Int,
) {
  require before.is_valid(), are_mirrored(forward.links, backward.links)
  require lead_forward(forward.links, before), link(forward.links, from, to) is not none
  require forward.has_ended(backward.links, before, from, to)
  require after.has_moved(before, forward.reached, to, true)
  claim can_join(forward.links, after, from, to)

  order.places_differ(before)
}

proof fn meets_after_backward(
  forward: Side,
  backward: Side,
  before: Order,
  after: Order,
  from: Int,
  to: Int,
) {
  require before.is_valid(), are_mirrored(forward.links, backward.links)
  require lead_forward(forward.links, before), link(forward.links, from, to) is not none
  require backward.has_ended(forward.links, before, to, from)
  require after.has_moved(before, backward.reached, from, false)
  claim can_join(forward.links, after, from, to)

  order.places_differ(before)
}

// The absorbed group's links are now the kept one's, and there's none between the two.
spec fn are_joined(links: [Links], before: [Links], kept: Int, absorbed: Int) -> Bool {
  every a: Int {
    every b: Int {
      link(links, a, b)
        == if a == absorbed or b == absorbed or (a == kept and b == kept) {
          none
        } else if a == kept {
          earliest(link(before, kept, b), link(before, absorbed, b))
        } else if b == kept {
          earliest(link(before, a, kept), link(before, a, absorbed))
        } else {
          link(before, a, b)
        }
    }
  }
}

spec fn are_unlinked(links: [Links], before: [Links], one: Int, other: Int) -> Bool {
  every a: Int {
    every b: Int {
      link(links, a, b)
        == if (a == one and b == other) or (a == other and b == one) {
          none
        } else {
          link(before, a, b)
        }
    }
  }
}

// The links from the absorbed group are now from the kept one.
spec fn are_moved(links: [Links], before: [Links], kept: Int, absorbed: Int) -> Bool {
  every a: Int {
    every b: Int {
      link(links, a, b)
        == if a == absorbed {
          none
        } else if a == kept {
          earliest(link(before, kept, b), link(before, absorbed, b))
        } else {
          link(before, a, b)
        }
    }
  }
}

proof fn both_moves_join(
  before: [Links],
  unlinked: [Links],
  halfway: [Links],
  halfway_back: [Links],
  after_back: [Links],
  after: [Links],
  kept: Int,
  absorbed: Int,
) {
  require kept != absorbed, 0 <= kept < max_count, 0 <= absorbed < max_count
  require link(before, kept, kept) is none, link(before, absorbed, absorbed) is none
  require are_unlinked(unlinked, before, kept, absorbed)
  require are_moved(halfway, unlinked, kept, absorbed), are_mirrored(halfway, halfway_back)
  require are_moved(after_back, halfway_back, kept, absorbed), are_mirrored(after_back, after)
  claim are_joined(after, before, kept, absorbed)
}

proof fn still_stand_for(links: [Links], before: GroupGraph, from: Int, to: Int, kept: Int) {
  require from != to, 0 <= from < max_count, 0 <= to < max_count
  require kept == from or kept == to, before.is_consistent()
  require are_joined(links, before.forward.links, kept, if kept == from { to } else { from })
  claim stand_for(links, before.edges, after_merge(before.group_of, from, to, kept))

  // An importer's proof needs this, to apply what's known of every Int to these groups.
  prove every group in before.group_of { 0 <= group < max_count }
}

proof fn still_lead_forward(
  links: [Links],
  before: [Links],
  after: Order,
  earlier: Order,
  kept: Int,
  absorbed: Int,
) {
  require kept != absorbed, earlier.is_valid(), can_join(before, earlier, kept, absorbed)
  require are_joined(links, before, kept, absorbed), after.has_removed(earlier, absorbed)
  claim lead_forward(links, after)
}
