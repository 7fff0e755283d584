// Tracks which nodes have been merged, and what the rules on sizes and kinds need to know of them.

import ../fusion { Node, are_compatible, can_pair, stage_size, total_size }

internal data Group {
  members: List<Int>,
  size: Int,
  // One member of each kind, so that a large group is as quick to test as a small one.
  samples: List<Int>,
}

// This many of one group's first samples are known to pass with this many of another's.
internal data Compared { ours: Size = 0, theirs: Size = 0 }

// Node n starts in group n. A group that has been absorbed stays in the list, with no members.
internal type Partition { pub readonly groups: List<Group>, pub readonly group_of: List<Int> }
  claim @groups.size == @group_of.size
  claim every index in @group_of { 0 <= index < @groups.size }
  claim every index, group in @groups {
    every node: Int {
      group.members.count_of(node) == if @group_of.get(node) == index { 1 } else { 0 }
    }
  }

internal fn Partition.new<Kind: Key>(nodes: [Node<Kind>]) -> Partition {
  claim result.groups.size == nodes.size
  claim every node, group in result.groups { group.members == [node] and group.is_accurate(nodes) }

  groups = List.filled_by(nodes.size, node => Group {
    members: [node],
    size: nodes[node].size,
    samples: [node],
  })

  Partition { groups, group_of: List.filled_by(nodes.size, node => node) }
}

internal fn Group.fits_with(self, other: Group, max_size: Int) -> Bool {
  claim result == (@size + other.size <= max_size)

  i128(@size) + other.size <= max_size
}

// Returns a member of this group and one of the other that can't share a stage, if there are any.
internal fn Group.clash_with<Kind: Key>(
  self,
  other: Group,
  nodes: [Node<Kind>],
  can_share: pure fn(Kind, Kind) -> Bool,
  done: Compared = Compared {},
) -> (Int, Int)? {
  proved require every sample in @samples { 0 <= sample < nodes.size }
  proved require every sample in other.samples { 0 <= sample < nodes.size }
  proved require done.is_true(self, other, nodes, can_share)
  claim never panics
  claim if result is none and @is_accurate(nodes) and other.is_accurate(nodes) {
    every ours in @members {
      every theirs in other.members { can_pair(ours, theirs, nodes, can_share) }
    }
  }

  claim if result is some((ours, theirs)) {
    @samples.has(ours)
      and other.samples.has(theirs)
      and not can_pair(ours, theirs, nodes, can_share)
  }

  for i, ours in @samples {
    invariant every earlier in @samples[..i] {
      every sample in other.samples { can_pair(earlier, sample, nodes, can_share) }
    }

    start = if i < done.ours { done.theirs } else { 0 }
    for theirs in other.samples[start..] {
      a = nodes[ours].kind
      b = nodes[theirs].kind
      if not (can_share(a, b) and can_share(b, a)) { return (ours, theirs) }
    }
  }

  none
}

// Moves every member of one group to another.
internal fn Partition.merge<Kind: Key>(edit self, kept: Int, absorbed: Int, nodes: [Node<Kind>]) {
  require kept != absorbed, 0 <= kept < @groups.size, 0 <= absorbed < @groups.size
  proved require @is_accurate(nodes)
  proved require 0 <= @groups[kept].size + @groups[absorbed].size <= Int.max_value()
  claim never panics
  claim @groups.size == old @groups.size
  claim every group in @groups { group.is_accurate(nodes) }
  claim @groups[kept].members == old @groups[kept].members + old @groups[absorbed].members
  claim @groups[kept].size == old @groups[kept].size + old @groups[absorbed].size
  claim @groups[absorbed].members.is_empty()
  claim (old @groups)[kept].samples.is_prefix_of(@groups[kept].samples)
  claim if not (old @groups)[kept].members.is_empty()
      and not (old @groups)[absorbed].members.is_empty() {
    @count() < (old self).count()
  }

  claim @group_of == (old @group_of).map(group => if group == absorbed { kept } else { group })
  claim every index, group in @groups {
    index == kept or index == absorbed or identical(group, (old @groups)[index])
  }

  moved = replace(edit @groups[absorbed], Group { members: [], size: 0, samples: [] })
  for at, node in moved.members {
    invariant every other, group in @group_of {
      group == if moved.members[..at].has(other) { kept } else { (old @group_of)[other] }
    }

    @group_of[node] = kept
  }

  prove every node, group in old @group_of {
    @group_of[node] == if group == absorbed { kept } else { group }
  }

  @groups[kept].absorb(moved, nodes)
}

// A sample stands for every kind that's equal to it, so no test may be able to tell those apart.
// That's true of a Key, but not of a float, a Map, a Set or a type that has its own `equals`.
fn Group.absorb<Kind: Key>(edit self, other: Group, nodes: [Node<Kind>]) {
  proved require @is_accurate(nodes) and other.is_accurate(nodes)
  proved require every node in @members + other.members { 0 <= node < nodes.size }
  proved require 0 <= @size + other.size <= Int.max_value()
  claim never panics
  claim @is_accurate(nodes)
  claim @members == old @members + other.members and @size == old @size + other.size
  claim (old @samples).is_prefix_of(@samples)

  @members.extend(other.members)
  @size += other.size
  for theirs in other.samples {
    if not @samples.any(ours => nodes[ours].kind == nodes[theirs].kind) { @samples.push(theirs) }
  }
}

// The rest is for proofs.

// The size is the members' total, each sample is a member, and each member's kind has a sample.
internal spec fn Group.is_accurate<Kind: Key>(self, nodes: [Node<Kind>]) -> Bool {
  @size == total_size(@members, nodes)
    and (every sample in @samples { @members.has(sample) })
    and every node in @members { has_kind_of(@samples, node, nodes) }
}

spec fn has_kind_of<Kind: Key>(samples: [Int], node: Int, nodes: [Node<Kind>]) -> Bool {
  any sample in samples {
    sample == node
      or (nodes.get(sample) is some(ours)
        and nodes.get(node) is some(theirs)
        and ours.kind == theirs.kind)
  }
}

internal spec fn Compared.is_true<Kind>(
  self,
  ours: Group,
  theirs: Group,
  nodes: [Node<Kind>],
  can_share: pure fn(Kind, Kind) -> Bool,
) -> Bool {
  @ours <= ours.samples.size and @theirs <= theirs.samples.size and every i in 0..@ours {
    every j in 0..@theirs {
      can_pair(ours.samples[i], theirs.samples[j], nodes, can_share)
    }
  }
}

// Each group that still has members had some before, and has only added to its two lists.
internal spec fn Partition.has_grown_from(self, before: Partition) -> Bool {
  @groups.size == before.groups.size and every index, group in @groups {
    earlier = before.groups[index]
    group.members.is_empty()
      or (not earlier.members.is_empty()
        and earlier.members.is_prefix_of(group.members)
        and earlier.samples.is_prefix_of(group.samples))
  }
}

// How many groups have members.
internal spec fn Partition.count(self) -> Int {
  @groups.count(group => not group.members.is_empty())
}

internal spec fn Partition.is_accurate<Kind: Key>(self, nodes: [Node<Kind>]) -> Bool {
  @groups.size == nodes.size and every group in @groups { group.is_accurate(nodes) }
}

internal spec fn Partition.is_legal<Kind: Key>(
  self,
  nodes: [Node<Kind>],
  max_size: Int,
  can_share: pure fn(Kind, Kind) -> Bool,
) -> Bool {
  @groups.size == nodes.size
    and every group in @groups { group.is_legal(nodes, max_size, can_share) }
}

internal spec fn Group.is_legal<Kind: Key>(
  self,
  nodes: [Node<Kind>],
  max_size: Int,
  can_share: pure fn(Kind, Kind) -> Bool,
) -> Bool {
  @is_accurate(nodes)
    and (@members.size <= 1 or @size <= max_size)
    and are_compatible(@members, nodes, can_share)
}

// A group's own records say the same as `group_of` does.
internal proof fn agrees_with_group_of<Kind: Key>(
  partition: Partition,
  index: Int,
  nodes: [Node<Kind>],
) {
  spec group = partition.groups[index]

  require 0 <= index < partition.groups.size,
    partition.groups.size == nodes.size,
    group.is_accurate(nodes)

  claim group.size == stage_size(nodes, partition.group_of, index)
  claim every node: Int {
    group.members.has(node) == (partition.group_of.get(node) == index)
  }

  listed = range_list(0, nodes.size).filter(node => partition.group_of.get(node) == index)
  lists_members(partition, index)
  permutation_sum(listed, group.members, node => nodes.get(node)?.size else 0)
}

proof fn lists_members(partition: Partition, index: Int) {
  spec all = range_list(0, partition.group_of.size)
  spec listed = all.filter(node => partition.group_of.get(node) == index)

  require 0 <= index < partition.groups.size

  claim is_permutation(listed, partition.groups[index].members)

  // Both have each of the group's nodes once.
  prove every node: Int {
    listed.count_of(node) == partition.groups[index].members.count_of(node)
  } by {
    range_has_once(partition.group_of.size, node)
  }
}

proof fn range_has_once(count: Int, number: Int) {
  require count >= 0
  decreases count
  claim range_list(0, count).count_of(number) == if 0 <= number < count { 1 } else { 0 }

  if count > 0 { range_has_once(count - 1, number) }
}

internal proof fn union_is_compatible<Kind>(
  ours: [Int],
  theirs: [Int],
  nodes: [Node<Kind>],
  can_share: pure fn(Kind, Kind) -> Bool,
) {
  require are_compatible(ours, nodes, can_share), are_compatible(theirs, nodes, can_share)
  require every a in ours {
    every b in theirs { can_pair(a, b, nodes, can_share) }
  }

  claim are_compatible(ours + theirs, nodes, can_share)
  claim are_compatible(theirs + ours, nodes, can_share)
}
