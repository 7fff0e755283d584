// Remembers how far the kinds of two groups have been compared. An edge may be tried again after
// every merge, and starting over each time would take cubic time if the groups have many kinds.
//
// A group only gains kinds, so what's known stays true. It's lost when the group is absorbed, but
// that happens to a node at most log n times.

import ../fusion { Node, can_mix, can_pair }
import ./groups { Compared, Group, Partition }

type Finding = clash | passed(Compared)

// The key is the two groups, with the earlier one first.
internal type Comparisons { findings: Map<(Int, Int), Finding> }

internal fn Comparisons.new() -> Comparisons { Comparisons { findings: Map() } }

// Returns whether every member of one group can share a stage with every member of the other.
internal fn Comparisons.can_merge<Kind: Key>(
  edit self,
  from: Int,
  to: Int,
  partition: Partition,
  nodes: [Node<Kind>],
  can_share: pure fn(Kind, Kind) -> Bool,
) -> Bool {
  proved require 0 <= from < partition.groups.size, 0 <= to < partition.groups.size
  proved require partition.is_accurate(nodes), @are_true(partition, nodes, can_share)
  proved require partition.group_of.has(from), partition.group_of.has(to)
  claim never panics
  claim @are_true(partition, nodes, can_share)
  claim result == can_mix(nodes, partition.group_of, from, to, can_share)

  proof groups.agrees_with_group_of(partition, from, nodes)
  proof groups.agrees_with_group_of(partition, to, nodes)
  producer = partition.groups[from]
  consumer = partition.groups[to]

  // With one kind on either side, starting over is only one pass along the other.
  if producer.samples.size == 1 or consumer.samples.size == 1 {
    return producer.clash_with(consumer, nodes, can_share) is none
  }

  done = match @findings.get((from, to)) {
    some(:clash) => return false
    some(:passed(compared)) => compared
    none => Compared {}
  }

  passes = producer.clash_with(consumer, nodes, can_share, done) is none
  @findings[(from, to)] = if passes {
    :passed(Compared { ours: producer.samples.size, theirs: consumer.samples.size })
  } else {
    :clash
  }

  passes
}

// The rest is for proofs.

// Each finding is true, unless one of its groups has been absorbed.
internal spec fn Comparisons.are_true<Kind>(
  self,
  partition: Partition,
  nodes: [Node<Kind>],
  can_share: pure fn(Kind, Kind) -> Bool,
) -> Bool {
  every ends, finding in @findings {
    partition.groups.get(ends.0) is some(ours)
      and partition.groups.get(ends.1) is some(theirs)
      and (ours.members.is_empty()
        or theirs.members.is_empty()
        or finding.is_true(ours, theirs, nodes, can_share))
  }
}

spec fn Finding.is_true<Kind>(
  self,
  ours: Group,
  theirs: Group,
  nodes: [Node<Kind>],
  can_share: pure fn(Kind, Kind) -> Bool,
) -> Bool {
  match self {
    :clash => any a in ours.members {
      any b in theirs.members { not can_pair(a, b, nodes, can_share) }
    }
    :passed(compared) => compared.is_true(ours, theirs, nodes, can_share)
  }
}

internal proof fn survive_merge<Kind>(
  comparisons: Comparisons,
  before: Partition,
  after: Partition,
  nodes: [Node<Kind>],
  can_share: pure fn(Kind, Kind) -> Bool,
) {
  require comparisons.are_true(before, nodes, can_share), after.has_grown_from(before)
  claim comparisons.are_true(after, nodes, can_share)
}
