// Finds the nodes to use while some are down.

part of hashring

// Returns the key's replicas that aren't down, followed by a stand-in for each one that is. The
// stand-ins are the next nodes around the ring that are up, and the list is shorter if there are
// too few. A stand-in doesn't have the key's data until you copy it there, and a node that returns
// lacks what was written while it was down, until you hand that back.
//
// `down` may be in any order, repeat a node, or name one that isn't on the ring.
pub fn Ring.available_replicas(self, key: K, count: Count, down: [Node]) -> List<Node> {
  claim result == @available_replicas_at(@hash_key(key), count, down)

  // It searches the points once, and then walks at most one lap, and only while it needs another
  // node. The down nodes count as met from the start.
  claim points.is_before.calls.size <= binary_digits(@points.size)
  claim points.meet.calls.size <= @points.size
  claim before points.meet(met, _) {
    met.size < @members.size - @count_up(down) + min(count, @count_up(down))
  }

  @available_replicas_at(@hash_of(key), count, down)
}

// Returns the available replicas of the keys that have this hash.
pub fn Ring.available_replicas_at(self, hash: u64, count: Count, down: [Node]) -> List<Node> {
  claim result.size == min(count, @count_up(down))
  claim every at, node in result { @is_next(hash, node, down + result[..at]) }

  // It searches the points once, and then walks at most one lap, and only while it needs another
  // node. The down nodes count as met from the start.
  claim points.is_before.calls.size <= binary_digits(@points.size)
  claim points.meet.calls.size <= @points.size
  claim before points.meet(met, _) {
    met.size < @members.size - @count_up(down) + min(count, @count_up(down))
  }

  down_ranks = @ranks_of(down)
  skipped = down_ranks.size

  // Asking for no more nodes than are up lets the walk stop before it has made a whole lap.
  wanted = min(count, @members.size - skipped)
  ranks = next_ranks(@points, hash, skipped + wanted, down_ranks)
  nodes = ranks[skipped..].map(rank => @members[rank].node)
  proof walk_gives_next_nodes(self, hash, down, ranks, skipped, nodes)
  proof full_lap_meets_all(self, ranks)
  nodes
}

// Returns the ranks of those nodes that are on the ring.
fn Ring.ranks_of(self, nodes: [Node]) -> Set<u32> {
  claim @are_ranks_among(result.keys(), nodes)
  claim result.size == @members.size - @count_up(nodes)

  var ranks = Set<u32>()
  for at, node in nodes {
    invariant @are_ranks_among(ranks.keys(), nodes[..at])

    if rank_of(@members, node) is some(rank) { ranks.add(u32(rank)) }
  }

  proof ranks_count_members(self, ranks.keys(), nodes)
  ranks
}
