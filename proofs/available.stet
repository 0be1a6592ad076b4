// Why a walk that skips the ranks of the down nodes gives the available replicas.

part of hashring

// Whether these are the ranks of just those members that are among the nodes.
spec fn Ring.are_ranks_among(self, ranks: [u32], nodes: [Node]) -> Bool {
  (every rank in ranks { rank < @members.size and nodes.has(@members[rank].node) })
    and every rank, member in @members {
      if nodes.has(member.node) {
        any each in ranks { each == rank }
      }
    }
}

proof fn ranks_count_members<Node: Ordered + Key + Copy + Owned, K>(
  ring: Ring<Node, K>,
  ranks: [u32],
  down: [Node],
) {
  require ring.are_ranks_among(ranks, down), ranks.all_distinct(rank => rank)
  claim ranks.size == ring.members.size - ring.count_up(down)

  named = ring.members.filter(member => down.has(member.node))
  pigeonhole(ranks, rank => ring.members[rank], named)
  pigeonhole(named, member => member.node, ranks.map(rank => ring.members[rank].node))
}
