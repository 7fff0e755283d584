// Applies the limit on values, and remembers the edges that it has refused.
//
// A count can fall as a group grows, so a refusal isn't final. But the count depends only on which
// nodes the two groups have, so the refusal stands until one of them merges. If that group has
// many refusals, it keeps those whose counts the tally shows not to have fallen.

import ../fusion { Edge, after_merge, is_within, value_count }
import ./groups { Partition }
import ./input { are_among, max_count }
import ./tally { Helped, Tally, is_helped }
import ./values

// It costs less to try this many edges again than to find out which of them need it.
const few_refusals = 32

// The groups that one has been refused with, each with the rank of the edge that was tried.
type Refusals = Map<Int, Size>

internal type ValueLimit {
  pub readonly max_values: Int?,
  tally: Tally,
  refused: List<Refusals>,  // A refusal stands for as long as both of its groups have it.
  // It's for these edges and results, with the nodes in these groups.
  pub readonly edges: ProofOnly<List<Edge>>,
  pub readonly results: ProofOnly<List<Int>>,
  pub readonly group_of: ProofOnly<List<Int>>,
}

// With no limit, it tracks nothing, and so costs nothing.
internal fn ValueLimit.new(
  node_count: Size,
  edges: [Edge],
  results: [Int],
  max_values: Int?,
) -> ValueLimit {
  proved require node_count <= max_count, edges.size <= max_count, are_among(edges, node_count)
  proved require every edge in edges { edge.from != edge.to }
  proved require every node in results { 0 <= node < node_count }
  claim never panics
  claim result.is_for(edges, results, max_values) and result.group_of == range_list(0, node_count)
  claim result.has_refused_nothing()

  (tally, refused) = if max_values is none {
    (Tally.new(0, [], []), List<Refusals>())
  } else {
    (Tally.new(node_count, edges, results), List.filled_by(node_count, _ => Refusals()))
  }

  ValueLimit {
    max_values,
    tally,
    refused,
    edges: proof_only(edges),
    results: proof_only(results),
    group_of: proof_only(range_list(0, node_count)),
  }
}

// Returns the count that two groups would have together, if that's over the limit.
internal fn ValueLimit.count_if_over(self, from: Int, to: Int) -> Int? {
  proved require @is_valid(), @has_two(from, to)
  claim never panics
  claim (result is none) == @allows(from, to)
  claim if result is some(count) { count == @merged_count(from, to) }

  most = try @max_values
  if @tally.count_apart(from, to) <= most { return none }
  count = @tally.count_together(from, to)
  if count > most { count } else { none }
}

internal fn ValueLimit.refuse(edit self, rank: Size, from: Int, to: Int) {
  proved require @is_valid(), @has_two(from, to), not @allows(from, to), @refusals_stand()
  claim never panics
  claim @refusals_stand()
  claim @is_for(old @edges, old @results, old @max_values) and @group_of == old @group_of
  claim every group: Int {
    every other: Int {
      @refusal(group, other)
        == if (group == from and other == to) or (group == to and other == from) {
          rank
        } else {
          (old self).refusal(group, other)
        }
    }
  }

  proof counts_either_way(self, from, to)
  @refused[from][to] = rank
  @refused[to][from] = rank
}

// Returns the ranks of the refused edges that may fit now.
internal fn ValueLimit.merge(edit self, kept: Int, absorbed: Int) -> List<Size> {
  proved require @is_valid(),
    @has_two(kept, absorbed),
    @allows(kept, absorbed) or @allows(absorbed, kept)
  claim never panics
  claim @is_for(old @edges, old @results, old @max_values)
  claim @group_of == after_merge(old @group_of, kept, absorbed, kept)
  claim @has_released(old self, kept, absorbed, result)

  proof stays_within(self, kept, absorbed)
  @group_of = proof_only(after_merge(@group_of, kept, absorbed, kept))
  if @max_values is none { return [] }
  helped = choose_retries(edit @tally, kept, absorbed, refusal_count: @refused[kept].size)
  @tally.merge(kept, absorbed)
  ours = match helped {
    :any_group => release_all(edit @refused[kept])
    :only(groups) => release_with(edit @refused[kept], groups)
  }

  ours + release_all(edit @refused[absorbed])
}

// Returns the groups whose refusals with `kept` are to be tried again once it has taken in
// `absorbed`. It only narrows them down where that costs less than trying them all.
fn choose_retries(edit tally: Tally, kept: Int, absorbed: Int, refusal_count: Size) -> Helped {
  proved require tally.is_valid(), tally.has_two(kept, absorbed)
  claim never panics
  claim tally.is_for(old tally.edges, old tally.results, old tally.group_of)
  claim result.covers(kept, absorbed, tally.group_of, tally.edges, tally.results)

  if refusal_count <= few_refusals or tally.would_shrink(kept, absorbed) { return :any_group }
  tally.index_holders()
  tally.find_helped(kept, absorbed, max_listed: refusal_count)
}

// Removes all the refusals, and returns their ranks.
fn release_all(edit refusals: Refusals) -> List<Size> {
  claim never panics
  claim every group: Int {
    not refusals.has(group) and if (old refusals).get(group) is some(rank) { result.has(rank) }
  }

  replace(edit refusals, Map()).values()
}

// Removes the refusals with the given groups, and returns their ranks.
fn release_with(edit refusals: Refusals, groups: [Int]) -> List<Size> {
  claim never panics
  claim every group: Int {
    if not groups.has(group) {
      refusals.get(group) == (old refusals).get(group)
    } else {
      not refusals.has(group) and if (old refusals).get(group) is some(rank) { result.has(rank) }
    }
  }

  var ranks = List<Size>()
  for at, group in groups {
    invariant every other: Int {
      if not groups[..at].has(other) {
        refusals.get(other) == (old refusals).get(other)
      } else {
        not refusals.has(other) and if (old refusals).get(other) is some(rank) { ranks.has(rank) }
      }
    }

    if refusals.swap_remove(group) is some(rank) { ranks.push(rank) }
  }

  ranks
}

// The rest is for proofs.

internal spec fn ValueLimit.is_valid(self) -> Bool {
  opaque
  @is_met(@group_of)
    and if @max_values is none {
      @refused.is_empty()
    } else {
      @tally.is_for(@edges, @results, @group_of) and @refused.size == @group_of.size
    }
}

// No group of several nodes is over the limit.
internal spec fn ValueLimit.is_met(self, group_of: [Int]) -> Bool {
  every a, group in group_of {
    every b, other in group_of {
      if a != b and group == other {
        is_within(value_count(group, group_of, @edges, @results), @max_values)
      }
    }
  }
}

internal spec fn ValueLimit.is_for(self, edges: [Edge], results: [Int], max_values: Int?) -> Bool {
  @is_valid() and @edges == edges and @results == results and @max_values == max_values
}

internal spec fn ValueLimit.has_two(self, one: Int, other: Int) -> Bool {
  one != other and 0 <= one < @group_of.size and 0 <= other < @group_of.size
}

internal spec fn ValueLimit.merged_count(self, from: Int, to: Int) -> Int {
  value_count(from, after_merge(@group_of, from, to, from), @edges, @results)
}

internal spec fn ValueLimit.allows(self, from: Int, to: Int) -> Bool {
  is_within(@merged_count(from, to), @max_values)
}

internal spec fn ValueLimit.fits(self, edge: Edge) -> Bool {
  is_within(edge.merged_count(@group_of, @edges, @results), @max_values)
}

internal spec fn ValueLimit.refusal(self, group: Int, other: Int) -> Int? {
  if 0 <= group < @refused.size and @refused[group].get(other) is some(rank) { rank } else { none }
}

internal spec fn ValueLimit.has_refused_nothing(self) -> Bool {
  every ranks in @refused { ranks.is_empty() }
}

// The edge was refused, and neither of its groups has released it since.
internal spec fn ValueLimit.has_refused(self, rank: Int, ranked: [Edge]) -> Bool {
  ranked.get(rank) is some(edge)
    and @group_of.get(edge.from) is some(from)
    and @group_of.get(edge.to) is some(to)
    and @refusal(from, to) == rank
    and @refusal(to, from) == rank
}

// Two groups that have a refusal with each other are still over the limit.
internal spec fn ValueLimit.refusals_stand(self) -> Bool {
  opaque
  every a in 0..@refused.size {
    every b in 0..@refused.size {
      if @refusal(a, b) is not none and @refusal(b, a) is not none { a != b and not @allows(a, b) }
    }
  }
}

// Each refusal is either as it was, or is listed instead. None is left that the merge has undone.
internal spec fn ValueLimit.has_released(
  self,
  before: ValueLimit,
  kept: Int,
  absorbed: Int,
  listed: [Int],
) -> Bool {
  @refused.size == before.refused.size and every group in 0..@refused.size {
    every other in 0..@refused.size {
      if @refusal(group, other) is some(rank) {
        before.refusal(group, other) == rank
          and group != absorbed
          and (group != kept
            or other == kept
            or other == absorbed
            or not is_helped(other, kept, absorbed, before.group_of, @edges, @results))
      } else {
        if before.refusal(group, other) is some(rank) { listed.has(rank) } else { true }
      }
    }
  }
}

proof fn counts_either_way(limit: ValueLimit, a: Int, b: Int) {
  claim limit.merged_count(a, b) == limit.merged_count(b, a)

  values.has_same_count(
    a,
    after_merge(limit.group_of, a, b, a),
    b,
    after_merge(limit.group_of, b, a, b),
    limit.edges,
    limit.results,
  )
}

proof fn stays_within(limit: ValueLimit, kept: Int, absorbed: Int) {
  spec before = limit.group_of
  spec after = after_merge(before, kept, absorbed, kept)

  require limit.is_met(before), limit.allows(kept, absorbed) or limit.allows(absorbed, kept)

  claim limit.is_met(after)

  counts_either_way(limit, kept, absorbed)
  prove every group in after {
    if group != kept {
      value_count(group, after, limit.edges, limit.results)
        == value_count(group, before, limit.edges, limit.results)
    }
  } by {
    values.has_same_count(group, after, group, before, limit.edges, limit.results)
  }
}

internal proof fn refusals_survive_merge(
  before: ValueLimit,
  after: ValueLimit,
  kept: Int,
  absorbed: Int,
  released: [Int],
) {
  require before.refusals_stand(), after.has_released(before, kept, absorbed, released)
  require after.is_for(before.edges, before.results, before.max_values)
  require after.group_of == after_merge(before.group_of, kept, absorbed, kept)
  claim after.refusals_stand()

  prove every a in 0..after.refused.size {
    every b in 0..after.refused.size {
      if after.refusal(a, b) is not none and after.refusal(b, a) is not none {
        a != b and not after.allows(a, b)
      }
    }
  } by {
    if a == kept or b == kept {
      counts_either_way(after, a, b)  // It doesn't matter which of the two was kept.
    } else {
      values.has_same_count(
        a,
        after_merge(before.group_of, a, b, a),
        a,
        after_merge(after.group_of, a, b, a),
        after.edges,
        after.results,
      )
    }
  }
}

internal proof fn covers_group(limit: ValueLimit, partition: Partition, group: Int) {
  spec members = partition.groups[group].members

  require limit.is_valid(), limit.group_of == partition.group_of, 0 <= group < partition.groups.size

  claim members.size <= 1
    or is_within(value_count(group, limit.group_of, limit.edges, limit.results), limit.max_values)

  if members.size > 1 {
    prove members.count_of(members[0]) == 1 and members.count_of(members[1]) == 1
  }
}
