// A list whose items can be moved, and compared by position, without renumbering all the others.
//
// It's a linked list with rising labels. A moved item takes a label between its new neighbors'. If
// none is free, the labels nearby are spread out, which takes amortized logarithmic time. See
// Bender et al., "Two Simplified Algorithms for Maintaining Order in a List".

part proofs/order

import ./input { lists_each_once, max_count }

// There have to be more labels than the square of the number of items, which is at most 2^30.
const label_count = 1 << 61

data Entry { label: Int, previous: Int, next: Int }

// Item n has entry n. Two more entries mark the ends, with labels that no item can have.
internal type Order {
  entries: List<Entry>,
  // How far along the list each entry is, or -1 if it has been removed.
  places: ProofOnly<List<Int>>,
}

// The items have to be the numbers in `0..items.size`.
internal fn Order.new(items: [u32]) -> Order {
  proved require items.size <= max_count, lists_each_once(items, items.size)
  claim never panics
  claim result.is_valid() and result.capacity() == items.size
  claim every at, item in items { result.place(item) == at + 1 }

  head = items.size
  tail = head + 1
  var order = Order {
    entries: List.filled(items.size + 2, Entry { label: -1, previous: head, next: tail }),
    places: proof_only(range_list(0, items.size).map(_ => -1) + [0, 1]),
  }

  order.entries[tail].label = label_count
  for at, item in reverse items {
    invariant order.length() == items.size - at
    invariant every i, other in items {
      order.place(other) == if i < at { -1 } else { i - at + 1 }
    }

    order.link_after(item, head)
  }

  order.spread(order.entries[head].next, items.size, 0, label_count)
  order
}

// An earlier item has a smaller label. Any move may change any label.
internal fn Order.label(self, item: Int) -> Int { @entries[item].label }

// The two ends may be given in either order.
internal fn Order.is_between(self, item: Int, one_end: Int, other_end: Int) -> Bool {
  proved require @is_valid(), @has(item), @has(one_end), @has(other_end)
  claim never panics
  claim result == @lies_between(item, one_end, other_end)

  (a, b) = (@label(one_end), @label(other_end))
  min(a, b) < @label(item) < max(a, b)
}

// Moves the items to just after the anchor, which isn't one of them. They keep their own order.
internal fn Order.move_after(edit self, items: [Int], anchor: Int) {
  proved require @is_valid(), @has(anchor), every item in items { @has(item) and item != anchor }
  claim never panics
  claim @is_valid() and @has_moved(old self, items, anchor, true)

  sorted = items.sorted_by(item => @label(item))
  prove are_in_order(self, sorted)
  for at, item in reverse sorted {
    invariant @is_valid() and @has_moved(old self, sorted[at..], anchor, true)

    spec before = self
    spec done = sorted[at + 1..]
    @remove(item)
    @insert_after(item, anchor)
    prove @has_moved(before, [item], anchor, true)
    proof moves_add_up(old self, before, self, done, item, sorted[at..], anchor, true)
  }
}

// Moves the items to just before the anchor, which isn't one of them. They keep their own order.
internal fn Order.move_before(edit self, items: [Int], anchor: Int) {
  proved require @is_valid(), @has(anchor), every item in items { @has(item) and item != anchor }
  claim never panics
  claim @is_valid() and @has_moved(old self, items, anchor, false)

  sorted = items.sorted_by(item => @label(item))
  prove are_in_order(self, sorted)
  for at, item in sorted {
    invariant @is_valid() and @has_moved(old self, sorted[..at], anchor, false)

    spec before = self
    spec done = sorted[..at]
    @remove(item)
    @insert_after(item, @entries[anchor].previous)
    prove @has_moved(before, [item], anchor, false)
    proof moves_add_up(old self, before, self, done, item, sorted[..at + 1], anchor, false)
  }
}

internal fn Order.remove(edit self, item: Int) {
  proved require @is_valid(), @has(item)
  claim never panics
  claim @is_valid() and @has_removed(old self, item)

  Entry { previous, next, .. } = @entries[item]
  @entries[previous].next = next
  @entries[next].previous = previous
  @places = proof_only(@places.map(place => after_removing(place, @place(item))))
}

fn Order.insert_after(edit self, item: Int, previous: Int) {
  proved require @is_valid(), @can_link(item, previous)
  claim never panics
  claim @is_valid() and @has_linked(old self, item, previous)

  low = @label(previous)
  high = @label(@entries[previous].next)
  @link_after(item, previous)
  @entries[item].label = (low + high) / 2
  if high - low < 2 { @spread_around(item) }
}

fn Order.link_after(edit self, item: Int, previous: Int) {
  proved require @is_linked(), @can_link(item, previous)
  claim never panics
  claim @is_linked() and @has_linked(old self, item, previous)
  claim every at, entry in @entries { entry.label == (old @entries)[at].label }

  next = @entries[previous].next
  @entries[item].previous = previous
  @entries[item].next = next
  @entries[previous].next = item
  @entries[next].previous = item
  @places = proof_only(
    @places
      .map(place => if place > @place(previous) { place + 1 } else { place })
      .with_item_at(item, @place(previous) + 1)
  )
}

// Doubles a range of labels around the item until it's sparse, and then spreads out what's in it.
fn Order.spread_around(edit self, item: Int) {
  proved require @is_linked(), @has(item), 0 <= @label_of(item) < label_count
  proved require @rises_around(@place(item), 1, @label_of(item) + 1, @label_of(item) - 1)
  claim never panics
  claim @is_valid() and @places == old @places

  var first = item, last = item, count = 1, low = @label(item), width = 1
  spec var level = 0
  while width <= count * count {
    invariant is_block(low, width, level) and @is_run(first, last, count, item)
    invariant (width == 1 and count == 1)
      or @rises_around(@place(first), count, low, low + width - 1)
    decreases label_count - width

    prove count * count <= max_count * max_count
    proof doubles_block(low, width, level)
    spec level += 1
    width *= 2
    low -= low % width
    while @label(@entries[first].previous) >= low {
      invariant @is_run(first, last, count, item)
      decreases @place(first)

      first = @entries[first].previous
      count += 1
    }

    while @label(@entries[last].next) < low + width {
      invariant @is_run(first, last, count, item)
      decreases @length() - @place(last)

      last = @entries[last].next
      count += 1
    }
  }

  @spread(first, count, low, width)
}

// Gives a run of items evenly spaced labels in `low..low + width`.
fn Order.spread(edit self, first: Int, count: Int, low: Int, width: Int) {
  proved require @is_linked(), @place(first) >= 1, 0 <= count <= @length() - @place(first) + 1
  proved require low >= 0, count < width <= label_count - low
  proved require @rises_around(@place(first), count, low, low + width - 1)
  claim never panics
  claim @is_valid() and @places == old @places

  gap = width / (count + 1)
  var item = first
  for done in 0..count {
    invariant @is_linked() and @places == old @places and @place(item) == @place(first) + done
    invariant every other, place in @places {
      if @place(first) <= place < @place(item) {
        low < @label_of(other) <= low + done * gap
      } else {
        @label_of(other) == (old self).label_of(other)
      }
    }

    invariant every a, earlier in @places {
      every b, later in @places {
        if @place(first) <= earlier < later < @place(item) { @label_of(a) < @label_of(b) }
      }
    }

    @entries[item].label = low + (done + 1) * gap
    item = @entries[item].next
  }
}

// Callers' proofs use these definitions.

// The items are numbers below this one.
internal spec fn Order.capacity(self) -> Int { @entries.size - 2 }

// The first item's place is 1. One that isn't in the list has -1.
internal spec fn Order.place(self, item: Int) -> Int { @places.get(item) else -1 }

internal spec fn Order.has(self, item: Int) -> Bool {
  0 <= item < @capacity() and @place(item) >= 0
}

internal spec fn Order.lies_between(self, item: Int, one_end: Int, other_end: Int) -> Bool {
  @place(one_end) < @place(item) < @place(other_end)
    or @place(other_end) < @place(item) < @place(one_end)
}

internal spec fn Order.is_valid(self) -> Bool {
  opaque
  @is_linked() and every a, earlier in @places {
    every b, later in @places {
      if 0 <= earlier < later { @label_of(a) < @label_of(b) }
    }
  }
}

internal spec fn Order.has_removed(self, before: Order, item: Int) -> Bool {
  @capacity() == before.capacity() and every other in 0..@capacity() + 2 {
    @place(other) == after_removing(before.place(other), before.place(item))
  }
}

// The items are now together on one side of the anchor, and nothing else has changed its order.
internal spec fn Order.has_moved(
  self,
  before: Order,
  items: [Int],
  anchor: Int,
  is_after: Bool,
) -> Bool {
  @capacity() == before.capacity()
    and (every item in 0..@capacity() { @has(item) == before.has(item) })
    and every a in 0..@capacity() {
      every b in 0..@capacity() {
        if before.has(a) and before.has(b) {
          (@place(a) < @place(b))
            == if items.has(a) == items.has(b) {
              before.place(a) < before.place(b)
            } else if items.has(a) {
              before.place(anchor) < before.place(b) or (b == anchor and not is_after)
            } else {
              before.place(a) < before.place(anchor) or (a == anchor and is_after)
            }
        }
      }
    }
}

internal proof fn places_differ(order: Order) {
  require order.is_valid()
  claim order.capacity() <= max_count
  claim every a: Int {
    every b: Int {
      if order.has(a) and order.place(a) == order.place(b) { a == b }
    }
  }
}
