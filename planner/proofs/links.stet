// Shows that moving a group's links, in one direction and then the other, joins it to another.

part of links

spec fn are_unlinked(links: [Neighbors], before: [Neighbors], one: Int, other: Int) -> Bool {
  every a: Int {
    every b: Int {
      link(links, a, b)
        == if (a == one and b == other) or (a == other and b == one) {
          none
        } else {
          link(before, a, b)
        }
    }
  }
}

// The links from the absorbed group are now from the kept one.
spec fn are_moved(links: [Neighbors], before: [Neighbors], kept: Int, absorbed: Int) -> Bool {
  every a: Int {
    every b: Int {
      link(links, a, b)
        == if a == absorbed {
          none
        } else if a == kept {
          earliest(link(before, kept, b), link(before, absorbed, b))
        } else {
          link(before, a, b)
        }
    }
  }
}

proof fn both_moves_join(
  before: [Neighbors],
  unlinked: [Neighbors],
  halfway: [Neighbors],
  halfway_back: [Neighbors],
  after_back: [Neighbors],
  after: [Neighbors],
  kept: Int,
  absorbed: Int,
) {
  require kept != absorbed, 0 <= kept < max_count, 0 <= absorbed < max_count
  require link(before, kept, kept) is none, link(before, absorbed, absorbed) is none
  require are_unlinked(unlinked, before, kept, absorbed)
  require are_moved(halfway, unlinked, kept, absorbed), are_mirrored(halfway, halfway_back)
  require are_moved(after_back, halfway_back, kept, absorbed), are_mirrored(after_back, after)
  claim are_joined(after, before, kept, absorbed)
}
