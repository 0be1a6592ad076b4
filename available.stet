// Finds the nodes to use while some are down.

part of hashring

// Returns the key's replicas that aren't down, followed by a stand-in for each one that is. The
// stand-ins are the next nodes around the ring that are up, and the list is shorter if there are
// too few. A stand-in doesn't have the key's data until you copy it there.
//
// `down` may be in any order, repeat a node, or name one that isn't on the ring.
pub fn Ring.available_replicas(self, key: K, count: Count, down: [Node]) -> List<Node> {
  @available_replicas_at(@hash_of(key), count, down)
}

// Returns the available replicas of the keys that have this hash.
pub fn Ring.available_replicas_at(self, hash: u64, count: Count, down: [Node]) -> List<Node> {
  down_ranks = @ranks_of(down)
  skipped = down_ranks.size

  // Asking for no more nodes than are up lets the walk stop before it has made a whole lap.
  wanted = min(count, @members.size - skipped)
  ranks = next_ranks_past(@points, hash, skipped + wanted, down_ranks)
  ranks[skipped..].map(rank => @members[rank].node)
}

// Returns the ranks of those nodes that are on the ring.
fn Ring.ranks_of(self, nodes: [Node]) -> Set<u32> {
  var ranks = Set<u32>()
  for node in nodes {
    if rank_of(@members, node) is some(rank) { ranks.add(u32(rank)) }
  }

  ranks
}
