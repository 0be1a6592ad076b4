// Steps in the proofs of the laws in proved.stet.

part of proved

// Whether each node is the next that a walk from the hash meets, apart from those that are down.
spec fn are_next_up<Node: Ordered + Key + Copy + Owned, K>(
  ring: Ring<Node, K>,
  hash: u64,
  down: [Node],
  nodes: [Node],
) -> Bool {
  every at, node in nodes { ring.is_next(hash, node, down + nodes[..at]) }
}

proof fn no_more_than_are_up<Node: Ordered + Key + Copy + Owned, K>(
  ring: Ring<Node, K>,
  down: [Node],
  nodes: [Node],
) {
  require nodes.all_distinct(node => node)
  require every node in nodes { ring.weight(node) > 0 and not down.has(node) }
  claim nodes.size <= ring.count_up(down)

  up = ring.members.filter(member => not down.has(member.node))
  pigeonhole(nodes, node => node, up.map(member => member.node))
}

// An answer that lacks a replica that's up could only have the replicas ahead of that one, and so
// would be too short.
proof fn is_not_passed_over<Node: Ordered + Key + Copy + Owned, K>(
  ring: Ring<Node, K>,
  hash: u64,
  down: [Node],
  nodes: [Node],
  replica: Node,
  ahead: [Node],
) {
  require are_next_up(ring, hash, down, nodes), ring.is_next(hash, replica, ahead)
  require nodes.size > ahead.size or nodes.size == ring.count_up(down)
  claim down.has(replica) or nodes.has(replica)

  if not down.has(replica) and not nodes.has(replica) {
    prove every at, node in nodes { ahead.has(node) } by {
      one_is_skipped(ring, hash, node, down + nodes[..at], replica, ahead)
    }

    pigeonhole(nodes, node => node, ahead)
    no_more_than_are_up(ring, down, nodes + [replica])
  }
}

// If two walks from a hash meet different nodes first, one of them skipped the other's.
proof fn one_is_skipped<Node: Ordered + Key + Copy + Owned, K>(
  ring: Ring<Node, K>,
  hash: u64,
  node: Node,
  skipped: [Node],
  other: Node,
  other_skipped: [Node],
) {
  require ring.is_next(hash, node, skipped), ring.is_next(hash, other, other_skipped)
  claim node == other or skipped.has(other) or other_skipped.has(node)
}

proof fn same_walk_if_all_up<Node: Ordered + Key + Copy + Owned, K>(
  ring: Ring<Node, K>,
  hash: u64,
  down: [Node],
  nodes: [Node],
  replicas: [Node],
) {
  require are_next_up(ring, hash, down, nodes), nodes.size == replicas.size
  require every at, replica in replicas {
    ring.is_next(hash, replica, replicas[..at]) and not down.has(replica)
  }

  decreases nodes.size
  claim nodes == replicas

  if nodes.size > 0 {
    last = nodes.size - 1
    same_walk_if_all_up(ring, hash, down, nodes[..last], replicas[..last])
    one_is_skipped(ring, hash, nodes[last], down + nodes[..last], replicas[last], replicas[..last])
  }
}

// Rings with the same weights give the same walk, if the same members are down.
proof fn one_walk_from_a_hash<Node: Ordered + Key + Copy + Owned, K>(
  a: Ring<Node, K>,
  b: Ring<Node, K>,
  hash: u64,
  down: [Node],
  other_down: [Node],
  ours: [Node],
  theirs: [Node],
) {
  require hashes_alike(a, b), every node: Node { a.weight(node) == b.weight(node) }
  require every member in a.members { down.has(member.node) == other_down.has(member.node) }
  require are_next_up(a, hash, down, ours), are_next_up(b, hash, other_down, theirs)
  require ours.size == theirs.size
  decreases ours.size
  claim ours == theirs

  if ours.size > 0 {
    last = ours.size - 1
    one_walk_from_a_hash(a, b, hash, down, other_down, ours[..last], theirs[..last])
    prove a.is_next(hash, theirs[last], other_down + theirs[..last])
    one_is_skipped(
      a,
      hash,
      ours[last],
      down + ours[..last],
      theirs[last],
      other_down + theirs[..last],
    )
  }
}

proof fn same_weights_same_members<Node: Ordered + Key + Copy + Owned, K>(
  a: Ring<Node, K>,
  b: Ring<Node, K>,
) {
  require every node: Node { a.weight(node) == b.weight(node) }
  claim a.members == b.members

  prove every member in a.members {
    a.weight(member.node) == member.weight and b.members.has(member)
  }

  prove every member in b.members {
    b.weight(member.node) == member.weight and a.members.has(member)
  }

  same_members_sorted(a.members, b.members, (x, y) => x.node < y.node)
}
