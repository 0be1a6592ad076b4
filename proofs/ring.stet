// What the prover needs to check the ring's claims.

part of hashring

// The first point that a walk meets belongs to the first node that it meets.
proof fn first_point_gives_next_node<Node: Ordered + Key + Copy + Owned, K>(
  ring: Ring<Node, K>,
  hash: u64,
  point: Point,
  ranks: [u32],
  nodes: [Node],
) {
  require is_met_first(ring.points, hash, point, ranks), ring.are_ranks_among(ranks, nodes)
  claim point.rank < ring.members.size and ring.is_next(hash, ring.members[point.rank].node, nodes)

  prove ring.is_next_point(hash, ring.members[point.rank].node, point.number, nodes)
}

// A walk that starts by skipping the ranks of the down nodes meets the others in order. For a
// replica list, none is down.
proof fn walk_gives_next_nodes<Node: Ordered + Key + Copy + Owned, K>(
  ring: Ring<Node, K>,
  hash: u64,
  down: [Node],
  ranks: [u32],
  skipped: Int,
  nodes: [Node],
) {
  require 0 <= skipped <= ranks.size, is_walk(ring.points, hash, ranks, skipped)
  require ring.are_ranks_among(ranks[..skipped], down), ring.are_ranks_of(ranks[skipped..], nodes)
  claim every at, node in nodes { ring.is_next(hash, node, down + nodes[..at]) } by {
    met = ranks[..skipped + at]
    prove ring.are_ranks_among(met, down + nodes[..at])
    if ring.points.first_where(
      point => point.rank == ranks[skipped + at] and is_met_first(ring.points, hash, point, met)
    ) is some(point) {
      first_point_gives_next_node(ring, hash, point, met, down + nodes[..at])
    }
  }
}

// No other list is as long as the replica list, and has the next node at each position.
proof fn only_replica_list<Node: Ordered + Key + Copy + Owned, K>(
  ring: Ring<Node, K>,
  hash: u64,
  count: Count,
  nodes: [Node],
) {
  require nodes.size == min(count, ring.members.size)
  require every at, node in nodes { ring.is_next(hash, node, nodes[..at]) }
  claim nodes == ring.replica_list(hash, count)

  only_first_met(ring, hash, nodes)
}

proof fn only_first_met<Node: Ordered + Key + Copy + Owned, K>(
  ring: Ring<Node, K>,
  hash: u64,
  nodes: [Node],
) {
  require every at, node in nodes { ring.is_next(hash, node, nodes[..at]) }
  decreases nodes.size
  claim nodes == ring.first_met(hash, nodes.size)

  if nodes.size > 0 {
    last = nodes.size - 1
    only_first_met(ring, hash, nodes[..last])
    prove any member in ring.members { member.node == nodes[last] }
    prove every member in ring.members {
      ring.is_next(hash, member.node, nodes[..last]) == (member.node == nodes[last])
    }
  }
}

// A walk that's long enough has the ranks of the replica list's nodes.
proof fn walk_gives_list<Node: Ordered + Key + Copy + Owned, K>(
  ring: Ring<Node, K>,
  hash: u64,
  count: Count,
  ranks: [u32],
) {
  require is_walk(ring.points, hash, ranks, skipped: 0), ranks.size == min(count, ring.members.size)
  require every rank in ranks { rank < ring.members.size }
  claim ring.are_ranks_of(ranks, ring.replica_list(hash, count))

  nodes = ranks.map(rank => ring.members[rank].node)
  walk_gives_next_nodes(ring, hash, [], ranks, 0, nodes)
  only_replica_list(ring, hash, count, nodes)
}

// Hashes whose walks meet the same ranks have the same replica list.
proof fn one_list_throughout<Node: Ordered + Key + Copy + Owned, K>(
  ring: Ring<Node, K>,
  first: u64,
  last: u64,
  count: Count,
  ranks: [u32],
) {
  require first <= last, ranks.size == min(count, ring.members.size)
  require every hash: u64 {
    if first <= hash <= last { is_walk(ring.points, hash, ranks, skipped: 0) }
  }

  claim ring.are_ranks_of(ranks, ring.replica_list(last, count))
  claim every hash: u64 {
    if first <= hash <= last {
      ring.replica_list(hash, count) == ring.replica_list(last, count)
    }
  } by {
    walk_gives_list(ring, hash, count, ranks)
  }

  prove is_walk(ring.points, last, ranks, skipped: 0)
}

spec fn Ring.are_ranks_of(self, ranks: [u32], nodes: [Node]) -> Bool {
  ranks.size == nodes.size
    and every at, rank in ranks { rank < @members.size and nodes[at] == @members[rank].node }
}

// Whether this is a sweep of the ring's replica lists, which hasn't gone below the hash.
spec fn Ring.is_sweep(self, state: Sweep, count: Count, hash: u64) -> Bool {
  state.arc <= @points.size
    and state.ranks.size == min(count, @members.size)
    and state.can_reach(@points, hash)
}

// Every member has a point, so a walk that has met each point's rank has met them all.
proof fn full_lap_meets_all<Node: Ordered + Key + Copy + Owned, K>(
  ring: Ring<Node, K>,
  ranks: [u32],
) {
  claim if every point in ring.points { ranks.has(point.rank) } {
    ranks.size >= ring.members.size
  } by {
    // A member's weight is positive, so it has a point numbered 0.
    prove every rank in 0..ring.members.size { includes_point(ring.points, rank, 0) }
    pigeonhole(range_list(0, ring.members.size), rank => rank, ranks.map(rank => Int(rank)))
  }
}

fn listed_key_hash(key: Int, hashes: Map<Int, u64>) -> u64 { hashes.get(key) else 0 }

fn listed_point_hash(node: Int, number: u32, hashes: Map<(Int, u32), u64>) -> u64 {
  hashes.get((node, number)) else 0
}

// Returns an empty ring whose hashes are looked up in tables, and so can be anything at all.
//
// It's here and not in proved.stet because the ring's claims are checked for Int in each of this
// project's programs, and can't be checked in one that has no hash functions for Int.
internal fn ring_with_hashes(
  key_hashes: Map<Int, u64>,
  point_hashes: Map<(Int, u32), u64>,
  density: Density,
) -> Ring<Int, Int> {
  Ring<Int, Int>.new(listed_key_hash(_, key_hashes), listed_point_hash(_, _, point_hashes), density)
}
