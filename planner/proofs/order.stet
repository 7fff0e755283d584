// The definitions and lemmas that show that an Order's labels keep rising.

part of order

spec fn Order.length(self) -> Int { @place(@capacity() + 1) - 1 }

spec fn Order.label_of(self, item: Int) -> Int { @entries.get(item)?.label else 0 }

// The links agree with the places, no two entries share a place, and the ends have their labels.
spec fn Order.is_linked(self) -> Bool {
  head = @capacity()
  tail = head + 1
  @places.size == @entries.size
    and 0 <= @length() <= @capacity() <= max_count
    and @place(head) == 0
    and @label_of(head) == -1
    and @label_of(tail) == label_count
    and (every item, place in @places {
      -1 <= place <= @place(tail)
        and (place < 0 or item == tail or @place(@entries[item].next) == place + 1)
        and (place <= 0 or @place(@entries[item].previous) == place - 1)
    })
    and every a, first in @places {
      every b, second in @places { first < 0 or first != second or a == b }
    }
}

// Leaving out a run of `count` places, the labels rise. They're below `low` before that run, and
// above `high` after it.
spec fn Order.rises_around(self, start: Int, count: Int, low: Int, high: Int) -> Bool {
  end = start + count
  (every item, place in @places {
    (if 0 <= place < start { @label_of(item) < low }) and if place >= end { @label_of(item) > high }
  })
    and every a, earlier in @places {
      every b, later in @places {
        if 0 <= earlier < later and not (start <= earlier < end) and not (start <= later < end) {
          @label_of(a) < @label_of(b)
        }
      }
    }
}

// There are `count` items from `first` to `last`, and `item` is one of them.
spec fn Order.is_run(self, first: Int, last: Int, count: Int, item: Int) -> Bool {
  1 <= @place(first) <= @place(item) <= @place(last) <= @length()
    and count == @place(last) - @place(first) + 1
}

spec fn Order.can_link(self, item: Int, previous: Int) -> Bool {
  0 <= item < @capacity() and not @has(item) and 0 <= @place(previous) <= @length() < @capacity()
}

spec fn Order.has_linked(self, before: Order, item: Int, previous: Int) -> Bool {
  at = before.place(previous)
  @capacity() == before.capacity() and every other in 0..@capacity() + 2 {
    place = before.place(other)
    @place(other) == if other == item { at + 1 } else if place > at { place + 1 } else { place }
  }
}

spec fn after_removing(place: Int, removed: Int) -> Int {
  if place == removed { -1 } else if place > removed { place - 1 } else { place }
}

proof fn moves_add_up(
  start: Order,
  before: Order,
  after: Order,
  done: [Int],
  item: Int,
  moved: [Int],
  anchor: Int,
  is_after: Bool,
) {
  require start.is_valid(), start.has(item), start.has(anchor), item != anchor, not done.has(anchor)
  require before.has_moved(start, done, anchor, is_after)
  require after.has_moved(before, [item], anchor, is_after)
  require every other: Int { moved.has(other) == (other == item or done.has(other)) }
  require every other in done {
    if is_after {
      start.place(item) <= start.place(other)
    } else {
      start.place(other) <= start.place(item)
    }
  }

  claim after.has_moved(start, moved, anchor, is_after)
}

spec fn are_in_order(order: Order, items: [Int]) -> Bool {
  every j, later in items {
    order.has(later) and every i in 0..j { order.place(items[i]) <= order.place(later) }
  }
}

// The labels in `low..low + width` are one of the equal parts that a power of two cuts them into.
spec fn is_block(low: Int, width: Int, level: Int) -> Bool {
  0 <= level <= 61 and width == 1 << level and 0 <= low <= label_count - width and low % width == 0
}

proof fn doubles_block(low: Int, width: Int, level: Int) {
  require is_block(low, width, level), width < label_count
  claim low % (2 * width) <= width
  claim is_block(low - low % (2 * width), 2 * width, level + 1)
}
