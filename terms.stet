// The terms in which the ring's claims are written.

part of hashring

pub spec fn total_weight<Node>(listed: [Member<Node>]) -> Int {
  listed.sum(member => member.weight)
}

// Whether a ring has room for the points of all these nodes.
pub spec fn fits<Node>(listed: [Member<Node>], density: Density) -> Bool {
  total_weight(listed) * density <= max_points
}

// Whether two rings have the same hash functions and density.
pub spec fn hashes_alike<Node: Ordered + Key + Copy + Owned, K>(
  a: Ring<Node, K>,
  b: Ring<Node, K>,
) -> Bool {
  identical(a.hash_key, b.hash_key)
    and identical(a.hash_point, b.hash_point)
    and a.density == b.density
}

// Whether two rings are alike in everything but this node's weight.
pub spec fn differs_only_in<Node: Ordered + Key + Copy + Owned, K>(
  a: Ring<Node, K>,
  b: Ring<Node, K>,
  node: Node,
) -> Bool {
  hashes_alike(a, b) and every other: Node { other == node or a.weight(other) == b.weight(other) }
}
