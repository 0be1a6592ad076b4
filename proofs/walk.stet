// Why a walk over the points, which knows only ranks, meets the nodes that the claims say it does.

part of hashring

// Whether these are the nodes' ranks, in the same order.
spec fn Ring.are_ranks_of(self, ranks: [u32], nodes: [Node]) -> Bool {
  ranks.size == nodes.size
    and every at, rank in ranks { rank < @members.size and nodes[at] == @members[rank].node }
}

// Whether these are the ranks of just those members that are among the nodes, in any order.
spec fn Ring.are_ranks_among(self, ranks: [u32], nodes: [Node]) -> Bool {
  (every rank in ranks { rank < @members.size and nodes.has(@members[rank].node) })
    and every rank, member in @members {
      if nodes.has(member.node) {
        any each in ranks { each == rank }
      }
    }
}

// The first point that a walk meets belongs to the first node that it meets.
proof fn first_point_gives_next_node<Node: Ordered + Key + Copy + Owned, K>(
  ring: Ring<Node, K>,
  hash: u64,
  point: Point,
  ranks: [u32],
  nodes: [Node],
) {
  require is_met_first(ring.points, hash, point, ranks), ring.are_ranks_among(ranks, nodes)
  claim point.rank < ring.members.size and ring.is_next(hash, ring.members[point.rank].node, nodes)

  prove ring.is_next_point(hash, ring.members[point.rank].node, point.number, nodes)
}

// A walk that starts by skipping the ranks of the down nodes meets the others in order. For a
// replica list, none is down.
proof fn walk_gives_next_nodes<Node: Ordered + Key + Copy + Owned, K>(
  ring: Ring<Node, K>,
  hash: u64,
  down: [Node],
  ranks: [u32],
  skipped: Int,
  nodes: [Node],
) {
  require 0 <= skipped <= ranks.size, is_walk(ring.points, hash, ranks, skipped)
  require ring.are_ranks_among(ranks[..skipped], down), ring.are_ranks_of(ranks[skipped..], nodes)
  claim every at, node in nodes { ring.is_next(hash, node, down + nodes[..at]) } by {
    met = ranks[..skipped + at]
    prove ring.are_ranks_among(met, down + nodes[..at])
    if ring.points.first_where(
      point => point.rank == ranks[skipped + at] and is_met_first(ring.points, hash, point, met)
    ) is some(point) {
      first_point_gives_next_node(ring, hash, point, met, down + nodes[..at])
    }
  }
}

// Every member has a point, so a walk that has met each point's rank has met them all.
proof fn full_lap_meets_all<Node: Ordered + Key + Copy + Owned, K>(
  ring: Ring<Node, K>,
  ranks: [u32],
) {
  claim if every point in ring.points { ranks.has(point.rank) } {
    ranks.size >= ring.members.size
  } by {
    // A member's weight is positive, so it has a point numbered 0.
    prove every rank in 0..ring.members.size { includes_point(ring.points, rank, 0) }
    pigeonhole(range_list(0, ring.members.size), rank => rank, ranks.map(rank => Int(rank)))
  }
}

proof fn ranks_count_members<Node: Ordered + Key + Copy + Owned, K>(
  ring: Ring<Node, K>,
  ranks: [u32],
  down: [Node],
) {
  require ring.are_ranks_among(ranks, down), ranks.all_distinct(rank => rank)
  claim ranks.size == ring.members.size - ring.count_up(down)

  named = ring.members.filter(member => down.has(member.node))
  pigeonhole(ranks, rank => ring.members[rank], named)
  pigeonhole(named, member => member.node, ranks.map(rank => ring.members[rank].node))
}
