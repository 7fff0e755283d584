// Shows that a Tally's counts are those of the values that the groups read and write.

part of tally

spec fn uses_in(value: Int, group: Int, group_of: [Int], edges: [Edge]) -> Int {
  opaque
  Int(group_of.get(value) == group)
    + edges.count(edge => edge.from == value and group_of.get(edge.to) == group)
}

spec fn all_uses(value: Int, edges: [Edge], results: [Int]) -> Int {
  opaque
  1 + Int(is_result(value, edges, results)) + edges.count(edge => edge.from == value)
}

// The boundary has the value, with this many uses, just if those are some of the total but not all.
spec fn records(boundary: Boundary, value: Int, uses: Int, total: Int) -> Bool {
  if boundary.get(value) is some(held) {
    held == uses and 0 < uses < total
  } else {
    not (0 < uses < total)
  }
}

spec fn is_bounded(boundary: Boundary, total_uses: [Int]) -> Bool {
  every value: Int {
    if boundary.get(value) is some(uses) {
      0 <= value < total_uses.size and 0 < uses < total_uses[value] <= max_count + 2
    }
  }
}

// The value's entry once two boundaries have been joined.
spec fn joined(value: Int, ours: Boundary, theirs: Boundary, total_uses: [Int]) -> Int? {
  uses = theirs.get(value) else return ours.get(value)
  others = ours.get(value) else return uses
  if total_uses.get(value) == uses + others { none } else { uses + others }
}

spec fn is_counted(
  value: Int,
  is_done: Bool,
  ours: Boundary,
  theirs: Boundary,
  total_uses: [Int],
) -> Bool {
  if is_done { joined(value, ours, theirs, total_uses) is not none } else { ours.has(value) }
}

proof fn uses_add_up(
  value: Int,
  from: Int,
  to: Int,
  kept: Int,
  group_of: [Int],
  edges: [Edge],
  results: [Int],
) {
  spec after = after_merge(group_of, from, to, kept)
  spec ours = uses_in(value, from, group_of, edges)
  spec theirs = uses_in(value, to, group_of, edges)

  require from != to, kept == from or kept == to

  claim ours >= 0 and theirs >= 0
  claim uses_in(value, kept, after, edges) == ours + theirs
  claim ours + theirs <= all_uses(value, edges, results)
}

proof fn other_uses_remain(
  value: Int,
  group: Int,
  kept: Int,
  absorbed: Int,
  group_of: [Int],
  edges: [Edge],
) {
  require group != kept
  claim uses_in(value, group, after_merge(group_of, kept, absorbed, kept), edges)
    == if group == absorbed { 0 } else { uses_in(value, group, group_of, edges) }
}

// A group reads or writes a value just if it has some of its uses, but not all.
proof fn some_uses_cross(value: Int, group: Int, group_of: [Int], edges: [Edge], results: [Int]) {
  claim (0 < uses_in(value, group, group_of, edges) < all_uses(value, edges, results))
    == (is_read(value, group, group_of, edges)
      or is_written(value, group, group_of, edges, results))
}

proof fn has_bounded_entries(tally: Tally, group: Int) {
  require tally.is_valid(), 0 <= group < tally.group_of.size
  claim is_bounded(tally.boundaries[group], tally.total_uses)
}

proof fn joined_entries_cross(tally: Tally, from: Int, to: Int) {
  spec after = after_merge(tally.group_of, from, to, from)

  require tally.is_valid(), tally.has_two(from, to)

  claim value_count(from, after, tally.edges, tally.results)
    == range_list(0, tally.total_uses.size).count(
      value => joined(value, tally.boundaries[from], tally.boundaries[to], tally.total_uses)
        is not none
    )

  prove every value in 0..after.size {
    (joined(value, tally.boundaries[from], tally.boundaries[to], tally.total_uses) is not none)
      == (is_read(value, from, after, tally.edges)
        or is_written(value, from, after, tally.edges, tally.results))
  } by {
    uses_add_up(value, from, to, from, tally.group_of, tally.edges, tally.results)
    some_uses_cross(value, from, after, tally.edges, tally.results)
  }
}
