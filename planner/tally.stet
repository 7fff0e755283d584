// Counts the values that each group reads or writes, as the groups merge.
//
// A value has a use at the node that makes it, one at the end of each of its edges, and one outside
// the graph if it's a result. A group reads or writes it just if it has some of those, but not all.

part proofs/tally

import ../fusion { Edge, after_merge, is_read, is_result, is_written, value_count }
import ./input { are_among, max_count }
import ./values

// The values that a group reads or writes, each with the number of its uses in that group.
type Boundary = Map<Int, Int>

// A value can only end up inside two merging groups and a third if no more than those hold it.
const max_holders_to_enclose = 3

// The groups whose counts together with a growing one may fall.
internal type Helped = any_group | only(List<Int>)

internal type Tally {
  total_uses: List<Int>,
  boundaries: List<Boundary>,
  // The groups that have each value on their boundaries. It's empty until `index_holders`.
  holders: List<Set<Int>> = [],
  // The counts are for these edges and results, with the nodes in these groups.
  pub readonly edges: ProofOnly<List<Edge>>,
  pub readonly results: ProofOnly<List<Int>>,
  pub readonly group_of: ProofOnly<List<Int>>,
}

// Makes a group for each node.
internal fn Tally.new(node_count: Size, edges: [Edge], results: [Int]) -> Tally {
  spec group_of = range_list(0, node_count)
  proved require node_count <= max_count, edges.size <= max_count, are_among(edges, node_count)
  proved require every edge in edges { edge.from != edge.to }
  proved require every node in results { 0 <= node < node_count }
  claim never panics
  claim result.is_for(edges, results, group_of)

  var total_uses = values.mark_results(node_count, edges, results).map(mark => 1 + Int(mark))
  var boundaries = List.filled_by(node_count, _ => Boundary())
  for node in 0..node_count {
    invariant every group, boundary in boundaries {
      every value: Int {
        boundary.get(value) == if value == group and group < node { 1 } else { none }
      }
    }

    boundaries[node][node] = 1
  }

  for at, edge in edges {
    invariant every value, total in total_uses {
      total
        == 1 + Int(is_result(value, edges, results)) + edges[..at].count(done => done.from == value)
    }

    invariant every group, boundary in boundaries {
      every value: Int {
        uses = uses_in(value, group, group_of, edges[..at])
        if boundary.get(value) is some(held) {
          held == uses and 0 < uses <= at + 1
        } else {
          uses == 0
        }
      }
    }

    total_uses[edge.from] += 1
    boundaries[edge.to].increment(edge.from)
  }

  prove every group, boundary in boundaries {
    every value: Int {
      records(
        boundary,
        value,
        uses_in(value, group, group_of, edges),
        all_uses(value, edges, results),
      )
    }
  } by {
    some_uses_cross(value, group, group_of, edges, results)
  }

  Tally {
    total_uses,
    boundaries,
    edges: proof_only(edges),
    results: proof_only(results),
    group_of: proof_only(group_of),
  }
}

// Returns how many values two groups would read and write if they merged.
internal fn Tally.count_together(self, from: Int, to: Int) -> Int {
  proved require @is_valid(), @has_two(from, to)
  claim never panics
  claim result == value_count(from, after_merge(@group_of, from, to, from), @edges, @results)

  proof has_bounded_entries(self, from)
  proof has_bounded_entries(self, to)  // The same goes for the other group.
  proof joined_entries_cross(self, from, to)
  (ours, theirs) = (@boundaries[from].size, @boundaries[to].size)
  (smaller, larger) = if ours <= theirs { (from, to) } else { (to, from) }
  joined_size(@boundaries[larger], @boundaries[smaller], @total_uses)
}

// Returns the sum of two groups' own counts, which takes no walk along either's values.
internal fn Tally.count_apart(self, from: Int, to: Int) -> Int {
  proved require @is_valid(), @has_two(from, to)
  claim never panics
  claim result >= value_count(from, after_merge(@group_of, from, to, from), @edges, @results)

  proof joining_adds_nothing(self, from, to)
  @boundaries[from].size + @boundaries[to].size
}

// Returns whether `kept` would have fewer values than it has now, if it took in `absorbed`.
internal fn Tally.would_shrink(self, kept: Int, absorbed: Int) -> Bool {
  proved require @is_valid(), @has_two(kept, absorbed)
  claim never panics
  claim result == @shrinks(kept, absorbed)

  @count_together(kept, absorbed) < @boundaries[kept].size
}

// Lists each value's holders, unless that's been done. Merges then have to keep the lists up to
// date, so it's left until they're needed, which for most graphs is never.
internal fn Tally.index_holders(edit self) {
  proved require @is_valid()
  claim never panics
  claim @is_valid() and @is_indexed()
  claim identical(self, Tally { ..old self, holders: @holders })

  if @holders.is_empty() { @holders = list_holders(@boundaries) }
}

// Returns the groups whose count together with `kept` may fall, if that takes in `absorbed` and
// doesn't shrink. It gives up, and says that any may, if it would list more than `max_listed`.
//
// Such a group holds one of the absorbed group's values. Either that value is new to `kept`, so
// that the two would now count it once between them, or no fourth group holds it, so that it may
// end up inside the three.
internal fn Tally.find_helped(self, kept: Int, absorbed: Int, max_listed: Size) -> Helped {
  proved require @is_valid(), @has_two(kept, absorbed), @is_indexed(), not @shrinks(kept, absorbed)
  claim never panics
  claim result.covers(kept, absorbed, @group_of, @edges, @results)

  proof has_bounded_entries(self, absorbed)
  var helped = List<Int>()
  moved = @boundaries[absorbed]
  for value, _ in moved {
    invariant every done: Int {
      if moved.has(done) and not _rest.has(done) and @may_help(done, kept) {
        every other in @holders[done] { helped.has(other) }
      }
    }

    holders = @holders[value]
    if @boundaries[kept].has(value) and holders.size > max_holders_to_enclose { continue }
    if helped.size + holders.size > max_listed { return :any_group }
    helped.extend(holders.keys())
  }

  prove every other in 0..@group_of.size {
    if other != kept and other != absorbed and not helped.has(other) {
      not is_helped(other, kept, absorbed, @group_of, @edges, @results)
    }
  } by {
    helps_only_holders(self, kept, absorbed, other)
  }

  :only(helped)
}

internal fn Tally.merge(edit self, kept: Int, absorbed: Int) {
  proved require @is_valid(), @has_two(kept, absorbed)
  claim never panics
  claim @is_for(old @edges, old @results, after_merge(old @group_of, kept, absorbed, kept))

  proof has_bounded_entries(self, kept)
  proof has_bounded_entries(self, absorbed)  // The same goes for the other group.
  moved = replace(edit @boundaries[absorbed], Map())
  join(edit @boundaries[kept], moved, @total_uses)
  if not @holders.is_empty() {
    hand_over(edit @holders, moved, @boundaries[kept], kept, absorbed)
  }

  @group_of = proof_only(after_merge(@group_of, kept, absorbed, kept))

  prove every group, boundary in @boundaries {
    every value: Int {
      records(
        boundary,
        value,
        uses_in(value, group, @group_of, @edges),
        all_uses(value, @edges, @results),
      )
    }
  } by {
    if group == kept {
      uses_add_up(value, kept, absorbed, kept, old @group_of, @edges, @results)
    } else {
      other_uses_remain(value, group, kept, absorbed, old @group_of, @edges)
    }
  }
}

fn list_holders(boundaries: [Boundary]) -> List<Set<Int>> {
  proved require every boundary in boundaries {
    every value: Int { not boundary.has(value) or 0 <= value < boundaries.size }
  }

  claim never panics
  claim are_holders(result, boundaries)

  var holders = List.filled_by(boundaries.size, _ => Set<Int>())
  for group, boundary in boundaries {
    invariant every held, groups in holders {
      every other: Int {
        groups.has(other) == (other < group and holds(boundaries, other, held))
      }
    }

    for value, _ in boundary {
      invariant every held, groups in holders {
        every other: Int {
          groups.has(other)
            == (holds(boundaries, other, held)
              and (other < group or (other == group and not _rest.has(held))))
        }
      }

      holders[value].add(group)
    }
  }

  holders
}

// Records that the moved values have left the absorbed group, and which ones the kept group holds.
fn hand_over(edit holders: [Set<Int>], moved: Boundary, held: Boundary, kept: Int, absorbed: Int) {
  proved require kept != absorbed
  proved require every value: Int { not moved.has(value) or 0 <= value < holders.size }
  claim never panics
  claim every value, groups in holders {
    every group: Int {
      groups.has(group)
        == if moved.has(value) and (group == kept or group == absorbed) {
          group == kept and held.has(value)
        } else {
          (old holders)[value].has(group)
        }
    }
  }

  for value, _ in moved {
    invariant every done, groups in holders {
      every group: Int {
        groups.has(group)
          == if moved.has(done) and not _rest.has(done) and (group == kept or group == absorbed) {
            group == kept and held.has(done)
          } else {
            (old holders)[done].has(group)
          }
      }
    }

    holders[value].swap_remove(absorbed)
    if held.has(value) { holders[value].add(kept) } else { holders[value].swap_remove(kept) }
  }
}

// The size that `join` would leave. It only walks `theirs`, however large `ours` is.
fn joined_size(ours: Boundary, theirs: Boundary, total_uses: [Int]) -> Int {
  spec all = range_list(0, total_uses.size)
  proved require is_bounded(ours, total_uses), is_bounded(theirs, total_uses)
  claim never panics
  claim result == all.count(value => joined(value, ours, theirs, total_uses) is not none)

  proof values.size_is_count(ours.keys(), total_uses.size, value => ours.has(value))
  var size: Int = ours.size
  for value, uses in theirs {
    invariant size
      == all.count(other => is_counted(other, not _rest.has(other), ours, theirs, total_uses))

    proof count_differs_at(
      all,
      value,
      other => is_counted(other, other != value and not _rest.has(other), ours, theirs, total_uses),
      other => is_counted(other, other == value or not _rest.has(other), ours, theirs, total_uses),
    )
    match ours.get(value) {
      some(others) => if uses + others == total_uses[value] { size -= 1 }
      none => size += 1
    }
  }

  size
}

fn join(edit ours: Boundary, theirs: Boundary, total_uses: [Int]) {
  proved require is_bounded(ours, total_uses), is_bounded(theirs, total_uses)
  claim never panics
  claim every value: Int {
    ours.get(value) == joined(value, old ours, theirs, total_uses)
  }

  for value, uses in theirs {
    invariant every other: Int {
      ours.get(other)
        == if _rest.has(other) {
          (old ours).get(other)
        } else {
          joined(other, old ours, theirs, total_uses)
        }
    }

    together = uses + (ours.get(value) else 0)
    if together == total_uses[value] { ours.swap_remove(value) } else { ours[value] = together }
  }
}

// Callers' proofs use these definitions.

internal spec fn Tally.is_valid(self) -> Bool {
  opaque
  @total_uses.size == @boundaries.size == @group_of.size
    and @group_of.size <= max_count
    and @edges.size <= max_count
    and are_among(@edges, @group_of.size)
    and (@holders.is_empty() or are_holders(@holders, @boundaries))
    and (every value, total in @total_uses { total == all_uses(value, @edges, @results) })
    and every group, boundary in @boundaries {
      every value: Int {
        records(
          boundary,
          value,
          uses_in(value, group, @group_of, @edges),
          all_uses(value, @edges, @results),
        )
      }
    }
}

internal spec fn Tally.is_for(self, edges: [Edge], results: [Int], group_of: [Int]) -> Bool {
  @is_valid() and @edges == edges and @results == results and @group_of == group_of
}

internal spec fn Tally.has_two(self, one: Int, other: Int) -> Bool {
  one != other and 0 <= one < @group_of.size and 0 <= other < @group_of.size
}

internal spec fn Tally.is_indexed(self) -> Bool { @holders.size == @boundaries.size }

internal spec fn Tally.shrinks(self, kept: Int, absorbed: Int) -> Bool {
  0 <= kept < @boundaries.size
    and value_count(kept, after_merge(@group_of, kept, absorbed, kept), @edges, @results)
      < @boundaries[kept].size
}

// No third group that the merge helps is left out.
internal spec fn Helped.covers(
  self,
  kept: Int,
  absorbed: Int,
  group_of: [Int],
  edges: [Edge],
  results: [Int],
) -> Bool {
  :only(listed) = self else return true
  every other in 0..group_of.size {
    other == kept
      or other == absorbed
      or listed.has(other)
      or not is_helped(other, kept, absorbed, group_of, edges, results)
  }
}

// The other group's count together with `kept` falls, if that takes in `absorbed`.
internal spec fn is_helped(
  other: Int,
  kept: Int,
  absorbed: Int,
  group_of: [Int],
  edges: [Edge],
  results: [Int],
) -> Bool {
  grown = after_merge(group_of, kept, absorbed, kept)
  value_count(kept, after_merge(grown, kept, other, kept), edges, results)
    < value_count(kept, after_merge(group_of, kept, other, kept), edges, results)
}
