// Why a change to one node's weight puts no other node on a replica list, or takes none off.

part of hashring

// Whether, from one ring to the other, this node's weight doesn't rise and no other's falls.
internal spec fn is_no_stronger<Node: Ordered + Key + Copy + Owned, K>(
  before: Ring<Node, K>,
  after: Ring<Node, K>,
  node: Node,
) -> Bool {
  hashes_alike(before, after)
    and after.weight(node) <= before.weight(node)
    and every other: Node { other == node or after.weight(other) >= before.weight(other) }
}

// A node that's no stronger than it was is on no replica list that it wasn't on.
internal proof fn joins_no_list<Node: Ordered + Key + Copy + Owned, K>(
  before: Ring<Node, K>,
  after: Ring<Node, K>,
  node: Node,
  hash: u64,
  count: Count,
) {
  require is_no_stronger(before, after, node)
  claim if after.replica_list(hash, count).has(node) { before.replica_list(hash, count).has(node) }

  (from, to) = (before.replica_list(hash, count), after.replica_list(hash, count))

  // Both lists have the next node at each position.
  first_met_is_full(before, hash, min(count, before.members.size))
  first_met_is_full(after, hash, min(count, after.members.size))
  if to.find(node) is some(place) and not from.has(node) {
    // The old list left out a member, so it had `count` nodes.
    leaves_room(before, from, node)

    // They all came before this node, and still do, which leaves no place for it.
    prove every at, other in from { to[..place].has(other) } by {
      stays_ahead(before, after, hash, other, from[..at], node, to[..place])
    }

    pigeonhole(from, other => other, to[..place])
  }
}

proof fn stays_ahead<Node: Ordered + Key + Copy + Owned, K>(
  before: Ring<Node, K>,
  after: Ring<Node, K>,
  hash: u64,
  other: Node,
  skipped_before: [Node],
  node: Node,
  skipped_after: [Node],
) {
  require is_no_stronger(before, after, node), other != node, not skipped_before.has(node)
  require before.is_next(hash, other, skipped_before), after.is_next(hash, node, skipped_after)
  claim skipped_after.has(other)
}

// Distinct members that don't include this one are fewer than all.
proof fn leaves_room<Node: Ordered + Key + Copy + Owned, K>(
  ring: Ring<Node, K>,
  nodes: [Node],
  node: Node,
) {
  require are_distinct(nodes), not nodes.has(node), ring.weight(node) > 0
  require every each in nodes {
    any member in ring.members { member.node == each }
  }

  claim nodes.size < ring.members.size

  pigeonhole(nodes, each => each, ring.members.map(member => member.node))
}

// This is what replicas_at claims of its result, but it doesn't depend on a call that returns.
proof fn first_met_is_full<Node: Ordered + Key + Copy + Owned, K>(
  ring: Ring<Node, K>,
  hash: u64,
  count: Int,
) {
  require 0 <= count <= ring.members.size
  decreases count

  spec nodes = ring.first_met(hash, count)
  claim nodes.size == count and every at, node in nodes { ring.is_next(hash, node, nodes[..at]) }

  if count > 0 {
    first_met_is_full(ring, hash, count - 1)
    has_next(ring, hash, ring.first_met(hash, count - 1))
  }
}

// A walk that skips only some of the members meets another.
proof fn has_next<Node: Ordered + Key + Copy + Owned, K>(
  ring: Ring<Node, K>,
  hash: u64,
  skipped: [Node],
) {
  require skipped.size < ring.members.size
  claim any member in ring.members { ring.is_next(hash, member.node, skipped) }

  if every member in ring.members { skipped.has(member.node) } {
    pigeonhole(ring.members, member => member.node, skipped)
  }

  prove every rank in 0..ring.members.size { includes_point(ring.points, rank, 0) }
  at = nearest(ring, hash, skipped, ring.points.size)
  prove at is not none
  if at is some(found) {
    point = ring.points[found]
    prove ring.is_next_point(hash, ring.members[point.rank].node, point.number, skipped)
  }
}

// The position of the point that a walk meets first, of the first few that it doesn't skip.
spec fn nearest<Node: Ordered + Key + Copy + Owned, K>(
  ring: Ring<Node, K>,
  hash: u64,
  skipped: [Node],
  size: Int,
) -> Int? {
  require 0 <= size <= ring.points.size
  claim if result is some(at) {
    0 <= at < size and not skipped.has(ring.members[ring.points[at].rank].node)
  }

  claim every other in 0..size {
    skipped.has(ring.members[ring.points[other].rank].node)
      or (result is some(at) and is_no_further(hash, ring.points[at], ring.points[other]))
  }

  if size == 0 { return none }
  best = nearest(ring, hash, skipped, size - 1)
  point = ring.points[size - 1]
  if skipped.has(ring.members[point.rank].node) { return best }
  if best is some(at) and is_no_further(hash, ring.points[at], point) { best } else { size - 1 }
}

spec fn is_no_further(hash: u64, point: Point, other: Point) -> Bool {
  (near, far) = (distance(hash, point.hash), distance(hash, other.hash))
  near < far or (near == far and point.rank <= other.rank)
}
