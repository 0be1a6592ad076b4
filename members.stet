// A ring's membership: its nodes in ascending order, each once and with a positive weight.
//
// A node's position in that order is its rank. Points refer to nodes by rank, so they stay small
// and cheap to compare whatever the type of a node is.

pub type Weight = Int where it >= 0

pub data Member<Node> { node: Node, weight: Weight = 1 }

pub spec fn is_membership<Node: Ordered>(members: [Member<Node>]) -> Bool {
  (every member in members { member.weight > 0 }) and every j in 0..members.size {
    every i in 0..j { members[i].node < members[j].node }
  }
}

// Whether a list gives the node this weight, taking a node that isn't listed to have a weight of 0.
pub spec fn gives_weight<Node: Ordered>(listed: [Member<Node>], node: Node, weight: Int) -> Bool {
  (every member in listed {
    if member.node == node { member.weight == weight }
  }) and (weight == 0 or any member in listed { member.node == node })
}

pub spec fn repeats_a_node<Node: Ordered>(listed: [Member<Node>]) -> Bool {
  any j in 0..listed.size {
    any i in 0..j { listed[i].node == listed[j].node }
  }
}

// Returns the rank that the node has, or would have if it joined.
fn place_of<Node: Ordered>(members: [Member<Node>], node: Node) -> Size {
  claim result <= members.size
  claim if is_membership(members) {
    every rank, member in members { (member.node < node) == (rank < result) }
  }

  members.partition_point(member => member.node < node)
}

pub fn rank_of<Node: Ordered>(members: [Member<Node>], node: Node) -> Size? {
  claim if result is some(rank) { rank < members.size and members[rank].node == node }
  claim every rank, member in members {
    if is_membership(members) and member.node == node { result == rank }
  }

  place = place_of(members, node)
  if place < members.size and members[place].node == node { place } else { none }
}

// Returns 0 for a node that isn't a member.
pub fn weight_of<Node: Ordered>(members: [Member<Node>], node: Node) -> Weight {
  claim if is_membership(members) { gives_weight(members, node, result) }

  rank = rank_of(members, node) else return 0
  members[rank].weight
}

// Returns the membership in which the node has this weight, or is absent if the weight is 0.
pub fn with_weight<Node: Ordered + Copy + Owned>(
  members: [Member<Node>],
  take node: Node,
  weight: Weight,
) -> List<Member<Node>> {
  claim if is_membership(members) {
    is_membership(result) and weight_of(result, old node) == weight
  }

  claim if is_membership(members) {
    every other: Node {
      other == old node or weight_of(result, other) == weight_of(members, other)
    }
  }

  var changed = copy members
  if rank_of(members, node) is some(rank) { _ = changed.remove(rank) }
  if weight > 0 {
    changed.insert(place_of(members, node), Member { node, weight })
  }

  changed
}

// Turns a list in any order into a membership. Returns none if it names a node twice, since picking
// one of the two weights would make the result depend on the order of the list.
pub fn in_order<Node: Ordered + Copy + Owned>(listed: [Member<Node>]) -> List<Member<Node>>? {
  claim (result is none) == repeats_a_node(listed)
  claim if result is some(members) {
    is_membership(members)
      and every node: Node { gives_weight(listed, node, weight_of(members, node)) }
  }

  var ordered = copy listed

  // An importer proves this function again for its own type of node. Without the steps here and
  // below, that search is slow, and gives up if a node holds an array or a list.
  prove is_strict_weak_order(listed, (a, b) => a.node < b.node)
  ordered.sort_with((a, b) => a.node < b.node)

  // The nodes are in order, so any that repeat are neighbors.
  prove every j in 0..ordered.size {
    every i in 0..j { ordered[i].node <= ordered[j].node }
  }

  for at in 1..ordered.size {
    if ordered[at - 1].node == ordered[at].node { return none }
  }

  // Each node is less than the next, and so than all the later ones.
  prove every j in 1..ordered.size { ordered[j - 1].node < ordered[j].node }
  prove every j in 0..ordered.size {
    every i in 0..j { ordered[i].node < ordered[j].node }
  }

  ordered.retain(member => member.weight > 0)
  ordered
}
