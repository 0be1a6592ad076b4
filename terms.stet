// The terms in which the ring's claims are written.

part of hashring

pub spec fn total_weight<Node>(listed: [Member<Node>]) -> Int {
  listed.sum(member => member.weight)
}

// Whether a ring has room for the points of all these nodes.
pub spec fn fits<Node>(listed: [Member<Node>], density: Density) -> Bool {
  total_weight(listed) * density <= max_points
}

// Whether two rings have the same hash functions and density.
pub spec fn hashes_alike<Node: Ordered + Key + Copy + Owned, K>(
  a: Ring<Node, K>,
  b: Ring<Node, K>,
) -> Bool {
  identical(a.hash_key, b.hash_key)
    and identical(a.hash_point, b.hash_point)
    and a.density == b.density
}

// Whether two rings are alike in everything but this node's weight.
pub spec fn differs_only_in<Node: Ordered + Key + Copy + Owned, K>(
  a: Ring<Node, K>,
  b: Ring<Node, K>,
  node: Node,
) -> Bool {
  hashes_alike(a, b) and every other: Node { other == node or a.weight(other) == b.weight(other) }
}

// Whether the node has a point with this number, which depends on no other node's weight.
pub spec fn Ring.has_point(self, node: Node, number: u32) -> Bool {
  number < @weight(node) * @density
}

// Whether a walk from the hash meets this point before those of the nodes that aren't skipped. If
// points collide, it meets the least node's first.
pub spec fn Ring.is_next_point(self, hash: u64, node: Node, number: u32, skipped: [Node]) -> Bool {
  @has_point(node, number) and every other: Node {
    every other_number: u32 {
      if @has_point(other, other_number) and not skipped.has(other) {
        near = distance(hash, @hash_point(node, number))
        far = distance(hash, @hash_point(other, other_number))
        near < far or (near == far and node <= other)
      }
    }
  }
}

// Whether this is the first node that a walk from the hash meets, apart from those that it skips.
pub spec fn Ring.is_next(self, hash: u64, node: Node, skipped: [Node]) -> Bool {
  not skipped.has(node) and any number: u32 { @is_next_point(hash, node, number, skipped) }
}

// Whether the point is one that a member's weight gives it.
spec fn is_due<Node>(
  point: Point,
  listed: [Member<Node>],
  density: Density,
  hash_point: fn(Node, u32) -> u64,
) -> Bool {
  point.rank < listed.size
    and point.number < listed[point.rank].weight * density
    and point.hash == hash_point(listed[point.rank].node, point.number)
}

spec fn lists(placed: [Point], rank: Int, number: Int) -> Bool {
  any point in placed { point.rank == rank and point.number == number }
}

spec fn has_all_due<Node>(placed: [Point], listed: [Member<Node>], density: Density) -> Bool {
  every rank, member in listed {
    every number in 0..member.weight * density { lists(placed, rank, number) }
  }
}

// Whether all the hashes in the move's range have the two different owners that it names.
pub spec fn is_true_move<Node: Ordered + Key + Copy + Owned, K>(
  before: Ring<Node, K>,
  after: Ring<Node, K>,
  move: Move<Node>,
) -> Bool {
  move.first <= move.last and move.from != move.to and every hash: u64 {
    if move.first <= hash <= move.last {
      before.owner_at(hash) == move.from and after.owner_at(hash) == move.to
    }
  }
}

pub spec fn is_covered<Node>(moves: [Move<Node>], hash: u64) -> Bool {
  any move in moves { move.first <= hash <= move.last }
}

// Whether the moves are in ascending order, don't overlap, and couldn't be joined into fewer.
pub spec fn are_tidy<Node: Equal>(moves: [Move<Node>]) -> Bool {
  every at in 1..moves.size {
    (earlier, later) = (moves[at - 1], moves[at])
    earlier.last < later.first
      and (earlier.last + 1 < later.first or earlier.from != later.from or earlier.to != later.to)
  }
}

// The first point that a walk meets belongs to the first node that it meets.
proof fn first_point_gives_next_node<Node: Ordered + Key + Copy + Owned, K>(
  ring: Ring<Node, K>,
  hash: u64,
  point: Point,
  ranks: [u32],
  nodes: [Node],
) {
  require is_met_first(ring.points, hash, point, ranks)
  require ranks.size == nodes.size
  require every at, rank in ranks {
    rank < ring.members.size and nodes[at] == ring.members[rank].node
  }

  claim point.rank < ring.members.size and ring.is_next(hash, ring.members[point.rank].node, nodes)

  prove ring.is_next_point(hash, ring.members[point.rank].node, point.number, nodes)
}

fn listed_key_hash(key: Int, hashes: Map<Int, u64>) -> u64 { hashes.get(key) else 0 }

fn listed_point_hash(node: Int, number: u32, hashes: Map<(Int, u32), u64>) -> u64 {
  hashes.get((node, number)) else 0
}

// Returns an empty ring whose hashes are looked up in tables, and so can be anything at all.
//
// It's here and not in proved.stet because the ring's claims are checked for Int in each of this
// project's programs, and can't be checked in one that has no hash functions for Int.
internal fn ring_with_hashes(
  key_hashes: Map<Int, u64>,
  point_hashes: Map<(Int, u32), u64>,
  density: Density,
) -> Ring<Int, Int> {
  Ring<Int, Int>.new(listed_key_hash(_, key_hashes), listed_point_hash(_, _, point_hashes), density)
}
