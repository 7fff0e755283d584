type Item = Int where 0 <= it < 6

data Move { items: List<Item>, anchor: Item, is_after: Bool }

fn has_rising_labels(order: Order, items: [Int]) -> Bool {
  every i in 1..items.size { order.label(items[i - 1]) < order.label(items[i]) }
}

test "it agrees with a plain list" (moves: List<Move>) {
  var order = Order.new([3, 1, 4, 0, 5, 2])
  var model: List<Int> = [3, 1, 4, 0, 5, 2]
  for move in moves {
    moved = model.filter(item => item != move.anchor and move.items.any(picked => picked == item))
    others = model.filter(item => not moved.has(item))
    at = (others.find(move.anchor) else panic("the anchor stays")) + Int(move.is_after)
    model = others[..at] + moved + others[at..]
    if move.is_after {
      order.move_after(moved.sorted(), move.anchor)
    } else {
      order.move_before(moved.sorted(), move.anchor)
    }

    expect has_rising_labels(order, model)
    expect order.is_between(model[2], model[0], model[3])
      and order.is_between(model[2], model[3], model[0])
    expect not order.is_between(model[2], model[2], model[3])
  }
}

// Each move halves the same gap, so the labels there run out many times over.
test "any number of items can be moved to one place" {
  at = each(0, 1, 50, 98, 99)
  var order = Order.new(List.filled_by(100, item => u32(item)))
  var model = List.filled_by(100, item => item)
  for _ in 0..2_000 {
    item = model.remove(if at > 50 { 0 } else { 99 })
    if at == 0 {
      order.move_before([item], model[0])
    } else {
      order.move_after([item], model[at - 1])
    }

    model.insert(at, item)
    expect has_rising_labels(order, model)
  }
}
