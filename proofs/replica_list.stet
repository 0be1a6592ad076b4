// Why the nodes of a walk, or of a sweep at any hash, are the replica list that the claims define.

part of hashring

// Whether this is a sweep of the ring's replica lists, which hasn't gone below the hash.
spec fn Ring.is_sweep(self, state: Sweep, count: Count, hash: u64) -> Bool {
  state.arc <= @points.size
    and state.ranks.size == min(count, @members.size)
    and state.can_reach(@points, hash)
}

// No other list is as long as the replica list, and has the next node at each position.
proof fn only_replica_list<Node: Ordered + Key + Copy + Owned, K>(
  ring: Ring<Node, K>,
  hash: u64,
  count: Count,
  nodes: [Node],
) {
  require nodes.size == min(count, ring.members.size)
  require every at, node in nodes { ring.is_next(hash, node, nodes[..at]) }
  claim nodes == ring.replica_list(hash, count)

  only_first_met(ring, hash, nodes)
}

proof fn only_first_met<Node: Ordered + Key + Copy + Owned, K>(
  ring: Ring<Node, K>,
  hash: u64,
  nodes: [Node],
) {
  require every at, node in nodes { ring.is_next(hash, node, nodes[..at]) }
  decreases nodes.size
  claim nodes == ring.first_met(hash, nodes.size)

  if nodes.size > 0 {
    last = nodes.size - 1
    only_first_met(ring, hash, nodes[..last])
    prove any member in ring.members { member.node == nodes[last] }
    prove every member in ring.members {
      ring.is_next(hash, member.node, nodes[..last]) == (member.node == nodes[last])
    }
  }
}

// A walk that's long enough has the ranks of the replica list's nodes.
proof fn walk_gives_list<Node: Ordered + Key + Copy + Owned, K>(
  ring: Ring<Node, K>,
  hash: u64,
  count: Count,
  ranks: [u32],
) {
  require is_walk(ring.points, hash, ranks, skipped: 0), ranks.size == min(count, ring.members.size)
  require every rank in ranks { rank < ring.members.size }
  claim ring.are_ranks_of(ranks, ring.replica_list(hash, count))

  nodes = ranks.map(rank => ring.members[rank].node)
  walk_gives_next_nodes(ring, hash, [], ranks, 0, nodes)
  only_replica_list(ring, hash, count, nodes)
}

// Hashes whose walks meet the same ranks have the same replica list.
proof fn one_list_throughout<Node: Ordered + Key + Copy + Owned, K>(
  ring: Ring<Node, K>,
  first: u64,
  last: u64,
  count: Count,
  ranks: [u32],
) {
  require first <= last, ranks.size == min(count, ring.members.size)
  require every hash: u64 {
    if first <= hash <= last { is_walk(ring.points, hash, ranks, skipped: 0) }
  }

  claim ring.are_ranks_of(ranks, ring.replica_list(last, count))
  claim every hash: u64 {
    if first <= hash <= last {
      ring.replica_list(hash, count) == ring.replica_list(last, count)
    }
  } by {
    walk_gives_list(ring, hash, count, ranks)
  }

  prove is_walk(ring.points, last, ranks, skipped: 0)
}
