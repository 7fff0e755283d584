// Searches for a detour between two linked groups, from both ends at once.
//
// The groups are in an order that they can run in, so a search only has to look between its two
// ends. It stops as soon as both sides have reached one group, or one chain.

part proofs/search

import ./chains { Chains }
import ./input { max_count }
import ./links { Links, Neighbors, link }
import ./order { Order }

// A side follows this many of a group's links at a time, and looks ahead between those batches.
const batch_size = 64

// A look ahead takes this many steps, and follows this many links at each.
const look_ahead_steps = 4
const look_ahead_links = 4

// What the latest search has done. It's kept so that the next needn't allocate or clear whole
// lists.
internal type Search { pub readonly forward: Side, pub readonly backward: Side }

// The half of a search that starts from one end.
internal type Side {
  is_reached: List<Bool>,
  on_chain: List<Int>,  // The latest group on each chain that any search has reached.
  pub readonly reached: List<Int> = [],  // The first is where the search began.
  expanded: Size = 0,  // How many of those have had their links followed.
  work: Int = 0,  // How many links that was.
}

// What a side reads as it takes its turn.
type View {
  links: [Neighbors],  // These lead in its own direction.
  opposite: [Neighbors],
  other: read Side,
  order: read Order,
  chains: read Chains,
}

// A search that finds no detour ends as soon as one side has reached all that it can.
internal type Outcome = detour(Int) | forward_ended | backward_ended

internal fn Search.new(group_count: Size) -> Search {
  Search { forward: Side.new(group_count), backward: Side.new(group_count) }
}

// The side with less work goes next, so that a group with very many links is cheap to test against
// one with few.
internal fn Search.run(
  edit self,
  from: Int,
  to: Int,
  links: Links,
  order: Order,
  chains: Chains,
) -> Outcome {
  spec count = order.capacity()
  proved require order.is_valid(), count <= max_count, order.has(from), order.has(to)
  proved require @is_tidy(count), links.are_for(count), chains.are_for(count)
  proved require lead_forward(links.forward, order)
  claim never panics
  claim terminates
  claim @is_tidy(count)
  claim if result is :detour(middle) { @has_met(from, middle, to, links, order, chains) }
  claim if result is :forward_ended {
    @forward.has_ended(links.forward, links.backward, order, from, to)
  }

  claim if result is :backward_ended {
    @backward.has_ended(links.backward, links.forward, order, to, from)
  }

  @forward.restart(from, chains)
  @backward.restart(to, chains)
  loop {
    invariant @forward.is_searching(links.forward, links.backward, order, from, to)
    invariant @backward.is_searching(links.backward, links.forward, order, to, from)
    decreases 2 * max_count + 2 - @forward.expanded - @backward.expanded

    forward_work = @forward.work_after_next(links.forward) else return :forward_ended
    backward_work = @backward.work_after_next(links.backward) else return :backward_ended
    meeting = if forward_work <= backward_work {
      @forward.expand(View {
        links: links.forward,
        opposite: links.backward,
        other: @backward,
        order,
        chains,
      })
    } else {
      @backward.expand(View {
        links: links.backward,
        opposite: links.forward,
        other: @forward,
        order,
        chains,
      })
    }

    if meeting is some(group) { return :detour(group) }
  }
}

// A rough measure of what the latest search cost. The sides take turns to keep their work level, so
// one stands for both. That falls short only where the forward side was waiting at a group with
// many links, and by no more than those. Counting both would change when the chains are found, and
// so which stage a reason names.
internal fn Search.work(self) -> Int { @forward.work }

fn Side.new(group_count: Size) -> Side {
  Side { is_reached: List.filled(group_count, false), on_chain: List.filled(group_count, 0) }
}

fn Side.restart(edit self, start: Int, chains: Chains) {
  spec count = old @is_reached.size
  proved require @is_tidy(count), 0 <= start < count, chains.are_for(count)
  claim never panics
  claim @is_reached.size == @on_chain.size == count
  claim every is_reached in @is_reached { not is_reached }
  claim @reached == [start] and @expanded == 0 and @work == 0

  for group in @reached { @is_reached[group] = false }
  @reached.clear()
  @reached.push(start)
  @expanded = 0
  @work = 0
  if chains.chain_of[start] is some(chain) { @on_chain[chain] = start }
}

// Returns none if there's no group left to expand.
fn Side.work_after_next(self, links: [Neighbors]) -> Int? {
  @work + links[try @reached.get(@expanded)].size
}

// Follows the next group's links. Returns a group that the other side can reach too, if it meets
// one. This and `follow` are inline because most groups have so few links that the calls would be
// much of the cost.
inline fn Side.expand(edit self, view: View) -> Int? {
  spec start = (old @reached)[0]
  spec goal = view.other.reached[0]
  proved require @expanded < @reached.size, view.is_valid()
  proved require @is_searching(view.links, view.opposite, view.order, start, goal)
  claim never panics
  claim @is_sound(view, start) and @has_grown_from(old self)
  claim if result is none {
    @is_searching(view.links, view.opposite, view.order, start, goal)
      and @expanded == old @expanded + 1
  }

  claim if result is some(group) {
    @meets_at(group, view.links, view.opposite, view.other, view.order, view.chains)
  }

  group = @reached[@expanded]
  count = view.links[group].size
  var done = 0
  while done < count {
    invariant @is_sound(view, start) and @has_grown_from(old self) and 0 <= done <= count
    invariant @expanded == old @expanded and @work == old @work + done
    invariant @has_followed(group, 0, done, view, start)
    decreases count - done

    end = min(done + batch_size, count)
    @work += end - done
    if @follow(group, done, end, view) is some(meeting) { return meeting }
    if end < count and @look_ahead(view) is some(meeting) { return meeting }
    done = end
  }

  @expanded += 1
  none
}

// Goes a few steps on from the newest group that's been reached. That soon finds a short detour,
// even between two groups that have very many links.
fn Side.look_ahead(edit self, view: View) -> Int? {
  spec start = (old @reached)[0]
  proved require @reached.size > 0, view.is_valid(), @is_sound(view, start)
  claim never panics
  claim @expanded == old @expanded and @work == old @work
  claim @is_sound(view, start) and @has_grown_from(old self)
  claim if result is some(meeting) {
    @meets_at(meeting, view.links, view.opposite, view.other, view.order, view.chains)
  }

  for _ in 0..look_ahead_steps {
    newest = @reached[@reached.size - 1]
    end = min(view.links[newest].size, look_ahead_links)
    if @follow(newest, 0, end, view) is some(meeting) { return meeting }
  }

  none
}

// Follows a group's links at the positions in `first..end`, unless it meets the other side first.
inline fn Side.follow(edit self, group: Int, first: Int, end: Int, view: View) -> Int? {
  spec start = (old @reached)[0]
  proved require @reached.has(group), view.is_valid(), @is_sound(view, start)
  proved require 0 <= first <= end <= view.links[group].size
  claim never panics
  claim @expanded == old @expanded and @work == old @work
  claim @is_sound(view, start) and @has_grown_from(old self)
  claim if result is none { @has_followed(group, first, end, view, start) }
  claim if result is some(meeting) {
    @meets_at(meeting, view.links, view.opposite, view.other, view.order, view.chains)
  }

  View { links, opposite, other, order, chains } = view
  neighbors = links[group]
  for at in first..end {
    invariant @is_sound(view, start) and @has_grown_from(old self)
    invariant @has_followed(group, first, at, view, start)

    neighbor = neighbors.key_at(at)
    if @is_reached[neighbor] or not order.is_between(neighbor, @reached[0], other.reached[0]) {
      continue
    }

    // The second test finds a short detour at once, even if both ends have very many links.
    if other.is_reached[neighbor] or opposite[other.reached[0]].has(neighbor) { return neighbor }
    if chains.chain_of[neighbor] is some(chain) {
      // This may be left over from an earlier search, or from before the chains were last found.
      far = other.on_chain[chain]
      is_current =
        (other.is_reached[far] or far == other.reached[0]) and chains.chain_of[far] == chain
      if is_current and order.is_between(neighbor, @reached[0], far) { return neighbor }
      @on_chain[chain] = neighbor
    }

    @is_reached[neighbor] = true
    @reached.push(neighbor)
  }

  none
}

// Callers' proofs use these definitions.

internal spec fn lead_forward(links: [Neighbors], order: Order) -> Bool {
  every a: Int {
    every b: Int {
      if link(links, a, b) is not none {
        order.has(a) and order.has(b) and order.place(a) < order.place(b)
      }
    }
  }
}

internal spec fn Search.is_tidy(self, group_count: Int) -> Bool {
  @forward.is_tidy(group_count) and @backward.is_tidy(group_count)
}

// Each side has spread along links from its own end, and one has met the other at the middle group.
internal spec fn Search.has_met(
  self,
  from: Int,
  middle: Int,
  to: Int,
  links: Links,
  order: Order,
  chains: Chains,
) -> Bool {
  @forward.has_marked(links.backward, order, from, to)
    and @backward.has_marked(links.forward, order, to, from)
    and @forward.is_connected(links.forward)
    and @backward.is_connected(links.backward)
    and (@forward.meets_at(middle, links.forward, links.backward, @backward, order, chains)
      or @backward.meets_at(middle, links.backward, links.forward, @forward, order, chains))
}

// Each group after the start was reached along a link from an earlier one.
internal spec fn Side.is_connected(self, links: [Neighbors]) -> Bool {
  every j in 1..@reached.size {
    any i in 0..j { link(links, @reached[i], @reached[j]) is not none }
  }
}

// No link leads out of what's been reached to a group between the ends, and only the start has one
// to the goal.
internal spec fn Side.has_ended(
  self,
  links: [Neighbors],
  opposite: [Neighbors],
  order: Order,
  start: Int,
  goal: Int,
) -> Bool {
  @reached.has(start) and every group in @reached {
    order.has(group)
      and (group == start
        or (order.lies_between(group, start, goal) and link(opposite, goal, group) is none))
      and every neighbor: Int {
        if link(links, group, neighbor) is not none and order.lies_between(neighbor, start, goal) {
          @reached.has(neighbor)
        }
      }
  }
}
