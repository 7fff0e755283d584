// The graph of groups, which stays acyclic as they merge.
//
// Two linked groups can merge unless there's a detour, which is a path from one to the other
// through a third. The groups are kept in an order that they can run in, so a search for a detour
// only has to look between its two ends.

import ../fusion { Edge }
import ./order { Order }

// A group's neighbors on one side. All the edges between two groups count as one link, which holds
// the position of the first of them.
type Links = Map<Int, Int>

// The links in one direction, and the state of the latest search along them.
type Side {
  links: List<Links>,
  is_reached: List<Bool>,
  reached: List<Int> = [],  // The first is where the search began.
  expanded: Size = 0,       // How many of those have had their links followed.
  work: Int = 0,            // How many links that was.
}

pub type GroupGraph { forward: Side, backward: Side, order: Order }

// A search that finds no detour ends as soon as one side has reached all that it can.
type Outcome = detour(Int) | forward_ended | backward_ended

// Makes a group for each node. Every edge has to lead to a later node in the run order.
pub fn GroupGraph.new(edges: [Edge], run_order: [u32]) -> GroupGraph {
  var forward = Side.new(run_order.size), backward = Side.new(run_order.size)
  for position, edge in edges {
    _ = forward.links[edge.from].get_or_insert(edge.to, position)
    _ = backward.links[edge.to].get_or_insert(edge.from, position)
  }

  GroupGraph { forward, backward, order: Order.new(run_order) }
}

// The position of the first edge that leads from one group to another.
pub fn GroupGraph.first_edge(self, from: Int, to: Int) -> Int? { @forward.links[from].get(to) }

// Returns a group that has to run after `from` and before `to`, if there is one.
pub fn GroupGraph.find_detour(edit self, from: Int, to: Int) -> Int? {
  if @search(from, to) is :detour(group) { group } else { none }
}

// Merges two linked groups into `kept`, which is one of them. Returns the first edge of each link
// that now stands for two. If there's a detour, it returns none and merges nothing.
pub fn GroupGraph.try_merge(edit self, from: Int, to: Int, kept: Int) -> List<Int>? {
  require kept == from or kept == to

  // One end moves next to the other, and takes along all that has to stay on its side.
  match @search(from, to) {
    :detour(_) => return none
    :forward_ended => @order.move_after(@forward.reached, to)
    :backward_ended => @order.move_before(@backward.reached, from)
  }

  absorbed = if kept == from { to } else { from }
  @order.remove(absorbed)
  @forward.links[from].swap_remove(to)
  @backward.links[to].swap_remove(from)

  var combined = List<Int>()
  move_links(edit @forward.links, edit @backward.links, kept, absorbed, edit combined)
  move_links(edit @backward.links, edit @forward.links, kept, absorbed, edit combined)
  combined
}

fn move_links(
  edit links: [Links],
  edit opposite: [Links],
  kept: Int,
  absorbed: Int,
  edit combined: List<Int>,
) {
  for neighbor, edge in replace(edit links[absorbed], Map()) {
    var first = edge
    if links[kept].get(neighbor) is some(other) {
      first = min(edge, other)
      combined.push(first)
    }

    links[kept][neighbor] = first
    opposite[neighbor].swap_remove(absorbed)
    opposite[neighbor][kept] = first
  }
}

// Searches from both ends. The side with less work goes next, so that a group with very many links
// is cheap to test against one with few.
fn GroupGraph.search(edit self, from: Int, to: Int) -> Outcome {
  low = @order.label(from)
  high = @order.label(to)
  @forward.restart(from)
  @backward.restart(to)
  loop {
    forward_work = @forward.work_after_next() else return :forward_ended
    backward_work = @backward.work_after_next() else return :backward_ended
    meeting = if forward_work <= backward_work {
      @forward.expand(@backward, group => low < @order.label(group) < high)
    } else {
      @backward.expand(@forward, group => low < @order.label(group) < high)
    }

    if meeting is some(group) { return :detour(group) }
  }
}

fn Side.new(group_count: Size) -> Side {
  Side {
    links: List.filled_by(group_count, _ => Links()),
    is_reached: List.filled(group_count, false),
  }
}

fn Side.restart(edit self, start: Int) {
  for group in @reached { @is_reached[group] = false }
  @reached.clear()
  @reached.push(start)
  @expanded = 0
  @work = 0
}

// Returns none if there's no group left to expand.
fn Side.work_after_next(self) -> Int? { @work + @links[try @reached.get(@expanded)].size }

// Follows the next group's links. Returns a group that the other side can reach too, if it meets
// one.
fn Side.expand(edit self, other: Side, is_between: fn(Int) -> Bool) -> Int? {
  group = @reached[@expanded]
  @expanded += 1
  @work += @links[group].size
  for neighbor, _ in @links[group] {
    if @is_reached[neighbor] or not is_between(neighbor) { continue }

    // The second test finds a short detour at once, even if both ends have very many links.
    if other.is_reached[neighbor] or other.links[other.reached[0]].has(neighbor) { return neighbor }
    @is_reached[neighbor] = true
    @reached.push(neighbor)
  }

  none
}
