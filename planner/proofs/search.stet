// What's true of each side of a search as it goes.

part of search

// Every mark can be found from `reached`, and so can be cleared.
spec fn Side.is_tidy(self, group_count: Int) -> Bool {
  @is_reached.size == group_count
    and @on_chain.size == group_count
    and (every group in @on_chain { 0 <= group < group_count })
    and @work >= 0
    and (every group in @reached { 0 <= group < group_count })
    and every group, is_reached in @is_reached { not is_reached or @reached.has(group) }
}

// What's been reached from the start is marked, lies between the ends, and has no link to the goal.
spec fn Side.has_marked(self, opposite: [Neighbors], order: Order, start: Int, goal: Int) -> Bool {
  @is_tidy(opposite.size)
    and opposite.size == order.capacity() <= max_count
    and order.has(start)
    and order.has(goal)
    and @reached.size == 1 + @is_reached.count(is_reached => is_reached)
    and @reached.first() == start
    and every i in 1..@reached.size {
      group = @reached[i]
      @is_reached.get(group) == true
        and order.lies_between(group, start, goal)
        and link(opposite, goal, group) is none
    }
}

// This holds after each link that's followed, even partway through a group's.
spec fn Side.is_sound(self, view: View, start: Int) -> Bool {
  view.other.reached.first() is some(goal)
    and @has_marked(view.opposite, view.order, start, goal)
    and @is_connected(view.links)
}

// Between turns, an expanded group's neighbors have also been reached, if they lie between the
// ends.
spec fn Side.is_searching(
  self,
  links: [Neighbors],
  opposite: [Neighbors],
  order: Order,
  start: Int,
  goal: Int,
) -> Bool {
  @has_marked(opposite, order, start, goal)
    and @is_connected(links)
    and @expanded <= @reached.size
    and 0 <= @work <= @expanded * (1 << 32)
    and every i in 0..@expanded {
      every neighbor: Int {
        if link(links, @reached[i], neighbor) is not none
            and order.lies_between(neighbor, start, goal) {
          @is_reached.get(neighbor) == true
        }
      }
    }
}

spec fn Side.has_grown_from(self, before: Side) -> Bool {
  before.reached.is_prefix_of(@reached) and every group, was_reached in before.is_reached {
    @is_reached.get(group) == true or not was_reached
  }
}

// The group's neighbors at these positions have been reached, if they lie between the ends.
spec fn Side.has_followed(self, group: Int, first: Int, end: Int, view: View, start: Int) -> Bool {
  goal = view.other.reached.first() else return false
  0 <= group < view.links.size and every at, neighbor in view.links[group].keys() {
    if first <= at < end and view.order.lies_between(neighbor, start, goal) {
      @is_reached.get(neighbor) == true
    }
  }
}

spec fn View.is_valid(self) -> Bool {
  @order.is_valid()
    and @opposite.size == @links.size
    and @chains.are_for(@links.size)
    and @other.is_tidy(@links.size)
    and @other.reached.size > 0
    and (every far in @other.reached { @order.has(far) })
    and every a: Int {
      every b: Int { link(@links, a, b) is none or @order.has(b) }
    }
}

// This side has a link to the group, and the other has reached it, or has a link or a chain to it.
spec fn Side.meets_at(
  self,
  group: Int,
  links: [Neighbors],
  opposite: [Neighbors],
  other: Side,
  order: Order,
  chains: Chains,
) -> Bool {
  @reached.first() is some(start)
    and other.reached.first() is some(goal)
    and order.lies_between(group, start, goal)
    and (any near in @reached { link(links, near, group) is not none })
    and (other.reached.has(group)
      or link(opposite, goal, group) is not none
      or any far in other.reached {
        chains.are_together(group, far) and order.lies_between(group, start, far)
      })
}
