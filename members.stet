// A ring's membership: its nodes in ascending order, each once and with a positive weight.
//
// A node's position in that order is its rank. Points refer to nodes by rank, so they stay small
// and cheap to compare whatever the type of a node is.

pub type Weight = Int where it >= 0

pub data Member<Node> { node: Node, weight: Weight = 1 }

// Returns the rank that the node has, or would have if it joined.
fn place_of<Node: Ordered>(members: [Member<Node>], node: Node) -> Size {
  members.partition_point(member => member.node < node)
}

pub fn rank_of<Node: Ordered>(members: [Member<Node>], node: Node) -> Size? {
  place = place_of(members, node)
  if place < members.size and members[place].node == node { place } else { none }
}

// Returns 0 for a node that isn't a member.
pub fn weight_of<Node: Ordered>(members: [Member<Node>], node: Node) -> Weight {
  rank = rank_of(members, node) else return 0
  members[rank].weight
}

// Returns the membership in which the node has this weight, or is absent if the weight is 0.
pub fn with_weight<Node: Ordered + Copy + Owned>(
  members: [Member<Node>],
  take node: Node,
  weight: Weight,
) -> List<Member<Node>> {
  var changed = copy members
  if rank_of(members, node) is some(rank) { _ = changed.remove(rank) }
  if weight > 0 {
    changed.insert(place_of(members, node), Member { node, weight })
  }

  changed
}

// Turns a list in any order into a membership. Returns none if it names a node twice, since picking
// one of the two weights would make the result depend on the order of the list.
pub fn in_order<Node: Ordered + Copy + Owned>(listed: [Member<Node>]) -> List<Member<Node>>? {
  var ordered = copy listed
  ordered.sort_with((a, b) => a.node < b.node)
  for at in 1..ordered.size {
    if ordered[at - 1].node == ordered[at].node { return none }
  }

  ordered.retain(member => member.weight > 0)
  ordered
}
