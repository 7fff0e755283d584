// Tracks which nodes have been merged, and what the rules on sizes and kinds need to know of them.

import ../fusion { Node }

pub data Group {
  members: List<Int>,
  size: Int,
  // One member of each kind, so that a large group is as quick to test as a small one.
  samples: List<Int>,
}

// Node n starts in group n. A group that has been absorbed stays in the list, with no members.
pub type Partition { pub readonly groups: List<Group>, pub readonly group_of: List<Int> }
  claim @groups.size == @group_of.size
  claim every index in @group_of { 0 <= index < @groups.size }
  claim every index, group in @groups {
    every node: Int {
      group.members.count_of(node) == if @group_of.get(node) == index { 1 } else { 0 }
    }
  }

pub fn Partition.new<Kind>(nodes: [Node<Kind>]) -> Partition {
  claim result.groups.size == nodes.size

  groups = List.filled_by(nodes.size, node => Group {
    members: [node],
    size: nodes[node].size,
    samples: [node],
  })

  Partition { groups, group_of: List.filled_by(nodes.size, node => node) }
}

pub fn Group.fits_with(self, other: Group, max_size: Int) -> Bool {
  i128(@size) + other.size <= max_size
}

// Returns a member of this group and one of the other that can't share a stage, if there are any.
pub fn Group.clash_with<Kind>(
  self,
  other: Group,
  nodes: [Node<Kind>],
  can_share: pure fn(Kind, Kind) -> Bool,
) -> (Int, Int)? {
  for ours in @samples {
    for theirs in other.samples {
      a = nodes[ours].kind
      b = nodes[theirs].kind
      if not (can_share(a, b) and can_share(b, a)) { return (ours, theirs) }
    }
  }

  none
}

// Moves every member of one group to another.
pub fn Partition.merge<Kind: Equal>(edit self, kept: Int, absorbed: Int, nodes: [Node<Kind>]) {
  require kept != absorbed
  claim @groups.size == old @groups.size

  moved = replace(edit @groups[absorbed], Group { members: [], size: 0, samples: [] })
  for at, node in moved.members {
    invariant @group_of.size == old @group_of.size
    invariant every other, group in @group_of {
      group == if moved.members[..at].has(other) { kept } else { (old @group_of)[other] }
    }

    @group_of[node] = kept
  }

  prove every node, group in old @group_of {
    @group_of[node] == if group == absorbed { kept } else { group }
  }

  @groups[kept].absorb(moved, nodes)
}

fn Group.absorb<Kind: Equal>(edit self, other: Group, nodes: [Node<Kind>]) {
  @members.extend(other.members)
  @size += other.size
  for theirs in other.samples {
    if not @samples.any(ours => nodes[ours].kind == nodes[theirs].kind) { @samples.push(theirs) }
  }
}
