// A list whose items can be moved, and compared by position, without renumbering all the others.
//
// It's a linked list with rising labels. A moved item takes a label between its new neighbors'. If
// none is free, the labels nearby are spread out, which takes amortized logarithmic time. See
// Bender et al., "Two Simplified Algorithms for Maintaining Order in a List".

// There have to be more labels than the square of the number of items, which is at most 2^30.
const label_count = 1 << 61

data Entry { label: Int, previous: Int, next: Int }

// Item n has entry n. Two more entries mark the ends, with labels that no item can have.
pub type Order { entries: List<Entry> }

// The items have to be the numbers in `0..items.size`.
pub fn Order.new(items: [u32]) -> Order {
  head = items.size
  tail = head + 1
  var order = Order {
    entries: List.filled(items.size + 2, Entry { label: -1, previous: head, next: tail }),
  }

  order.entries[tail].label = label_count
  for item in reverse items { order.link_after(item, head) }
  order.spread(order.entries[head].next, items.size, 0, label_count)
  order
}

// An earlier item has a smaller label. Any move may change any label.
pub fn Order.label(self, item: Int) -> Int { @entries[item].label }

// Moves the items to just after the anchor, which isn't one of them. They keep their own order.
pub fn Order.move_after(edit self, items: [Int], anchor: Int) {
  for item in reverse items.sorted_by(item => @label(item)) {
    @remove(item)
    @insert_after(item, anchor)
  }
}

// Moves the items to just before the anchor, which isn't one of them. They keep their own order.
pub fn Order.move_before(edit self, items: [Int], anchor: Int) {
  for item in items.sorted_by(item => @label(item)) {
    @remove(item)
    @insert_after(item, @entries[anchor].previous)
  }
}

pub fn Order.remove(edit self, item: Int) {
  Entry { previous, next, .. } = @entries[item]
  @entries[previous].next = next
  @entries[next].previous = previous
}

fn Order.insert_after(edit self, item: Int, previous: Int) {
  low = @label(previous)
  high = @label(@entries[previous].next)
  @link_after(item, previous)
  @entries[item].label = (low + high) / 2
  if high - low < 2 { @spread_around(item) }
}

fn Order.link_after(edit self, item: Int, previous: Int) {
  next = @entries[previous].next
  @entries[item].previous = previous
  @entries[item].next = next
  @entries[previous].next = item
  @entries[next].previous = item
}

// Doubles a range of labels around the item until it's sparse, and then spreads out what's in it.
fn Order.spread_around(edit self, item: Int) {
  var first = item, last = item, count = 1, low = @label(item), width = 1
  while width <= count * count {
    width *= 2
    low -= low % width
    while @label(@entries[first].previous) >= low {
      first = @entries[first].previous
      count += 1
    }

    while @label(@entries[last].next) < low + width {
      last = @entries[last].next
      count += 1
    }
  }

  @spread(first, count, low, width)
}

// Gives a run of items evenly spaced labels in `low..low + width`.
fn Order.spread(edit self, first: Int, count: Int, low: Int, width: Int) {
  gap = width / (count + 1)
  var item = first
  for place in 1..=count {
    @entries[item].label = low + place * gap
    item = @entries[item].next
  }
}
