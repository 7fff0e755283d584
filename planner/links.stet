// The links between groups. All the edges from one group to another count as one link, which holds
// the position of the first of them.

part proofs/links

import ../fusion { Edge }
import ./input { are_among, max_count }

// The groups that one has links to, or has links from, each with its link's first edge.
internal type Neighbors = Map<Int, Size>

// Each link is listed at both of its ends.
internal type Links {
  pub readonly forward: List<Neighbors>,
  pub readonly backward: List<Neighbors>,
}

// Makes the links for a group of each node.
internal fn Links.new(node_count: Size, edges: [Edge]) -> Links {
  proved require are_among(edges, node_count), every edge in edges { edge.from != edge.to }
  claim never panics
  claim result.are_for(node_count) and stand_for(result.forward, edges, range_list(0, node_count))

  var forward = List.filled_by(node_count, _ => Neighbors())
  var backward = List.filled_by(node_count, _ => Neighbors())
  for position, edge in edges {
    invariant are_mirrored(forward, backward)
    invariant stand_for(forward, edges[..position], range_list(0, node_count))

    _ = forward[edge.from].get_or_insert(edge.to, position)
    _ = backward[edge.to].get_or_insert(edge.from, position)
  }

  Links { forward, backward }
}

// Drops the link between two groups, and gives all their others to `kept`, which is one of them.
// Returns the first edge of each link that now stands for two.
internal fn Links.join(edit self, from: Int, to: Int, kept: Int) -> List<Size> {
  proved require @are_for(@forward.size), @forward.size <= max_count, kept == from or kept == to
  proved require @has(from, to), not @has(to, from), not @has(from, from), not @has(to, to)
  claim never panics
  claim @are_for(old @forward.size)
  claim are_joined(@forward, old @forward, kept, if kept == from { to } else { from })
  claim lists_combined(result, old @forward, from, to)

  absorbed = if kept == from { to } else { from }
  @forward[from].swap_remove(to)
  @backward[to].swap_remove(from)

  var combined = List<Size>()
  spec unlinked = @forward
  move_links(edit @forward, edit @backward, kept, absorbed, edit combined)
  spec halfway = @forward
  spec halfway_back = @backward
  move_links(edit @backward, edit @forward, kept, absorbed, edit combined)
  proof both_moves_join(
    old @forward,
    unlinked,
    halfway,
    halfway_back,
    @backward,
    @forward,
    kept,
    absorbed,
  )
  combined
}

fn move_links(
  edit links: [Neighbors],
  edit opposite: [Neighbors],
  kept: Int,
  absorbed: Int,
  edit combined: List<Size>,
) {
  proved require are_mirrored(links, opposite), 0 <= kept < links.size, 0 <= absorbed < links.size
  proved require kept != absorbed
  claim never panics
  claim are_mirrored(links, opposite)
  claim are_moved(links, old links, kept, absorbed)
  claim every first in old combined { combined.has(first) }
  claim every b: Int {
    if link(old links, kept, b) is some(one) and link(old links, absorbed, b) is some(other) {
      combined.has(min(one, other))
    }
  }

  moved = replace(edit links[absorbed], Map())
  for neighbor, edge in moved {
    invariant every a: Int {
      every b: Int {
        link(links, a, b)
          == if a == absorbed {
            none
          } else if a == kept and not _rest.has(b) {
            earliest(link(old links, kept, b), link(old links, absorbed, b))
          } else {
            link(old links, a, b)
          }
      }
    }

    invariant every a: Int {
      every b: Int {
        link(opposite, b, a)
          == if a == absorbed and _rest.has(b) { moved.get(b) } else { link(links, a, b) }
      }
    }

    invariant every b: Int {
      if link(old links, kept, b) is some(one) and link(old links, absorbed, b) is some(other) {
        _rest.has(b) or combined.has(min(one, other))
      }
    }

    var first = edge
    if links[kept].get(neighbor) is some(other) {
      first = min(edge, other)
      combined.push(first)
    }

    links[kept][neighbor] = first
    opposite[neighbor].swap_remove(absorbed)
    opposite[neighbor][kept] = first
  }
}

// Callers' proofs use these definitions.

// There are this many groups, and the two directions agree.
internal spec fn Links.are_for(self, count: Int) -> Bool {
  @forward.size == count and are_mirrored(@forward, @backward)
}

internal spec fn Links.has(self, from: Int, to: Int) -> Bool {
  link(@forward, from, to) is not none
}

internal spec fn link(links: [Neighbors], from: Int, to: Int) -> Int? {
  if 0 <= from < links.size and links[from].get(to) is some(first) { first } else { none }
}

internal spec fn are_mirrored(links: [Neighbors], opposite: [Neighbors]) -> Bool {
  links.size == opposite.size and every a: Int {
    every b: Int { link(links, a, b) == link(opposite, b, a) }
  }
}

// Each edge between two groups has a link, and each link holds the first of its edges.
internal spec fn stand_for(links: [Neighbors], edges: [Edge], group_of: [Int]) -> Bool {
  (every position, edge in edges {
    group_of.get(edge.from) is some(a)
      and group_of.get(edge.to) is some(b)
      and (a == b or (link(links, a, b) is some(first) and first <= position))
  })
    and every a: Int {
      every b: Int {
        if link(links, a, b) is some(first) {
          a != b
            and edges.get(first) is some(edge)
            and group_of.get(edge.from) == a
            and group_of.get(edge.to) == b
        }
      }
    }
}

// The absorbed group's links are now the kept one's, and there's none between the two.
internal spec fn are_joined(
  links: [Neighbors],
  before: [Neighbors],
  kept: Int,
  absorbed: Int,
) -> Bool {
  every a: Int {
    every b: Int {
      link(links, a, b)
        == if a == absorbed or b == absorbed or (a == kept and b == kept) {
          none
        } else if a == kept {
          earliest(link(before, kept, b), link(before, absorbed, b))
        } else if b == kept {
          earliest(link(before, a, kept), link(before, a, absorbed))
        } else {
          link(before, a, b)
        }
    }
  }
}

spec fn earliest(a: Int?, b: Int?) -> Int? {
  if a is some(x) and b is some(y) { min(x, y) } else { a else b }
}

// Wherever both groups have a link to or from a third, the first of their edges is listed.
internal spec fn lists_combined(listed: [Int], links: [Neighbors], one: Int, other: Int) -> Bool {
  every third: Int {
    (if link(links, one, third) is some(a) and link(links, other, third) is some(b) {
      listed.has(min(a, b))
    })
      and if link(links, third, one) is some(a) and link(links, third, other) is some(b) {
        listed.has(min(a, b))
      }
  }
}
