// Shows that a Tally's counts are those of the values that the groups read and write.

part of tally

spec fn uses_in(value: Int, group: Int, group_of: [Int], edges: [Edge]) -> Int {
  opaque
  Int(group_of.get(value) == group)
    + edges.count(edge => edge.from == value and group_of.get(edge.to) == group)
}

spec fn all_uses(value: Int, edges: [Edge], results: [Int]) -> Int {
  opaque
  1 + Int(is_result(value, edges, results)) + edges.count(edge => edge.from == value)
}

// The boundary has the value, with this many uses, just if those are some of the total but not all.
spec fn records(boundary: Boundary, value: Int, uses: Int, total: Int) -> Bool {
  if boundary.get(value) is some(held) {
    held == uses and 0 < uses < total
  } else {
    not (0 < uses < total)
  }
}

spec fn is_bounded(boundary: Boundary, total_uses: [Int]) -> Bool {
  every value: Int {
    if boundary.get(value) is some(uses) {
      0 <= value < total_uses.size and 0 < uses < total_uses[value] <= max_count + 2
    }
  }
}

// The value's entry once two boundaries have been joined.
spec fn joined(value: Int, ours: Boundary, theirs: Boundary, total_uses: [Int]) -> Int? {
  uses = theirs.get(value) else return ours.get(value)
  others = ours.get(value) else return uses
  if total_uses.get(value) == uses + others { none } else { uses + others }
}

spec fn is_counted(
  value: Int,
  is_done: Bool,
  ours: Boundary,
  theirs: Boundary,
  total_uses: [Int],
) -> Bool {
  if is_done { joined(value, ours, theirs, total_uses) is not none } else { ours.has(value) }
}

proof fn uses_add_up(
  value: Int,
  from: Int,
  to: Int,
  kept: Int,
  group_of: [Int],
  edges: [Edge],
  results: [Int],
) {
  spec after = after_merge(group_of, from, to, kept)
  spec ours = uses_in(value, from, group_of, edges)
  spec theirs = uses_in(value, to, group_of, edges)

  require from != to, kept == from or kept == to

  claim ours >= 0 and theirs >= 0
  claim uses_in(value, kept, after, edges) == ours + theirs
  claim ours + theirs <= all_uses(value, edges, results)
}

proof fn other_uses_remain(
  value: Int,
  group: Int,
  kept: Int,
  absorbed: Int,
  group_of: [Int],
  edges: [Edge],
) {
  require group != kept
  claim uses_in(value, group, after_merge(group_of, kept, absorbed, kept), edges)
    == if group == absorbed { 0 } else { uses_in(value, group, group_of, edges) }
}

// A group reads or writes a value just if it has some of its uses, but not all.
proof fn some_uses_cross(value: Int, group: Int, group_of: [Int], edges: [Edge], results: [Int]) {
  claim (0 < uses_in(value, group, group_of, edges) < all_uses(value, edges, results))
    == (is_read(value, group, group_of, edges)
      or is_written(value, group, group_of, edges, results))
}

proof fn has_bounded_entries(tally: Tally, group: Int) {
  require tally.is_valid(), 0 <= group < tally.group_of.size
  claim is_bounded(tally.boundaries[group], tally.total_uses)
}

proof fn joined_entries_cross(tally: Tally, from: Int, to: Int) {
  spec after = after_merge(tally.group_of, from, to, from)

  require tally.is_valid(), tally.has_two(from, to)

  claim value_count(from, after, tally.edges, tally.results)
    == range_list(0, tally.total_uses.size).count(
      value => joined(value, tally.boundaries[from], tally.boundaries[to], tally.total_uses)
        is not none
    )

  prove every value in 0..after.size {
    (joined(value, tally.boundaries[from], tally.boundaries[to], tally.total_uses) is not none)
      == (is_read(value, from, after, tally.edges)
        or is_written(value, from, after, tally.edges, tally.results))
  } by {
    uses_add_up(value, from, to, from, tally.group_of, tally.edges, tally.results)
    some_uses_cross(value, from, after, tally.edges, tally.results)
  }
}

proof fn size_counts_entries(tally: Tally, group: Int) {
  require tally.is_valid(), 0 <= group < tally.group_of.size
  claim tally.boundaries[group].size
    == range_list(0, tally.total_uses.size).count(value => holds(tally.boundaries, group, value))

  values.size_is_count(
    tally.boundaries[group].keys(),
    tally.total_uses.size,
    value => holds(tally.boundaries, group, value),
  )
}

proof fn joining_adds_nothing(tally: Tally, from: Int, to: Int) {
  require tally.is_valid(), tally.has_two(from, to)
  claim value_count(from, after_merge(tally.group_of, from, to, from), tally.edges, tally.results)
    <= tally.boundaries[from].size + tally.boundaries[to].size

  size_counts_entries(tally, from)
  size_counts_entries(tally, to)
  joined_entries_cross(tally, from, to)
}

// Which counts a merge can bring down

spec fn holds(boundaries: [Boundary], group: Int, value: Int) -> Bool {
  0 <= group < boundaries.size and boundaries[group].has(value)
}

spec fn are_holders(holders: [Set<Int>], boundaries: [Boundary]) -> Bool {
  holders.size == boundaries.size and every value, groups in holders {
    every group: Int { groups.has(group) == holds(boundaries, group, value) }
  }
}

spec fn Tally.may_help(self, value: Int, kept: Int) -> Bool {
  0 <= value < @holders.size
    and (not holds(@boundaries, kept, value) or @holders[value].size <= max_holders_to_enclose)
}

spec fn Tally.crosses(self, value: Int, group: Int, group_of: [Int]) -> Bool {
  0 < uses_in(value, group, group_of, @edges) < all_uses(value, @edges, @results)
}

proof fn counts_crossings(tally: Tally, group: Int, group_of: [Int]) {
  claim value_count(group, group_of, tally.edges, tally.results)
    == range_list(0, group_of.size).count(value => tally.crosses(value, group, group_of))

  prove every value in 0..group_of.size {
    tally.crosses(value, group, group_of)
      == (is_read(value, group, group_of, tally.edges)
        or is_written(value, group, group_of, tally.edges, tally.results))
  }
}

// Value by value, the absorbed group adds as much to the pair as it does to the kept group alone.
proof fn helps_only_holders(tally: Tally, kept: Int, absorbed: Int, other: Int) {
  spec grown = after_merge(tally.group_of, kept, absorbed, kept)

  require tally.is_valid(), not tally.holders.is_empty()
  require tally.has_two(kept, absorbed), tally.has_two(kept, other), other != absorbed
  require value_count(kept, grown, tally.edges, tally.results) >= tally.boundaries[kept].size
  require every value in 0..tally.group_of.size {
    if tally.boundaries[absorbed].has(value) and tally.may_help(value, kept) {
      not tally.holders[value].has(other)
    }
  }

  claim not is_helped(other, kept, absorbed, tally.group_of, tally.edges, tally.results)

  pair = after_merge(tally.group_of, kept, other, kept)
  three = after_merge(grown, kept, other, kept)
  prove every value in 0..tally.group_of.size {
    Int(tally.crosses(value, kept, pair)) + Int(tally.crosses(value, kept, grown))
      <= Int(tally.crosses(value, kept, three)) + Int(holds(tally.boundaries, kept, value))
  } by {
    uses_add_up(value, kept, absorbed, kept, tally.group_of, tally.edges, tally.results)
    uses_add_up(value, kept, other, kept, tally.group_of, tally.edges, tally.results)
    uses_add_up(value, kept, other, kept, grown, tally.edges, tally.results)
    other_uses_remain(value, other, kept, absorbed, tally.group_of, tally.edges)

    // A fourth holder keeps the value from staying inside the three.
    holders = tally.holders[value].keys()
    if holders.first_where(group => group != kept and group != absorbed and group != other)
        is some(fourth) {
      prove tally.holders[value].has(fourth) and holds(tally.boundaries, fourth, value)
      prove uses_in(value, fourth, tally.group_of, tally.edges) > 0
      other_uses_remain(value, fourth, kept, absorbed, tally.group_of, tally.edges)
      other_uses_remain(value, fourth, kept, other, grown, tally.edges)
      uses_add_up(value, kept, fourth, kept, three, tally.edges, tally.results)
    } else {
      pigeonhole(holders, group => group, [kept, absorbed, other])
    }
  }

  size_counts_entries(tally, kept)
  counts_crossings(tally, kept, grown)
  counts_crossings(tally, kept, pair)
  counts_crossings(tally, kept, three)
  counts_compare(
    tally.group_of.size,
    value => tally.crosses(value, kept, pair),
    value => tally.crosses(value, kept, grown),
    value => tally.crosses(value, kept, three),
    value => holds(tally.boundaries, kept, value),
  )
}

proof fn counts_compare(
  count: Int,
  a: fn(Int) -> Bool,
  b: fn(Int) -> Bool,
  c: fn(Int) -> Bool,
  d: fn(Int) -> Bool,
) {
  spec all = range_list(0, count)

  require count >= 0, every i in 0..count { Int(a(i)) + Int(b(i)) <= Int(c(i)) + Int(d(i)) }
  decreases count

  claim all.count(a) + all.count(b) <= all.count(c) + all.count(d)

  if count > 0 { counts_compare(count - 1, a, b, c, d) }
}
