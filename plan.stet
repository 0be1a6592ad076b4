// Turns the changes in replica lists into work for each node.

part of hashring

// A range of hashes that a node has to copy, and the nodes that held it on the old ring. Those that
// have left the ring come last, since they may be dead. If no node held it, there are no sources.
pub data Fetch<Node> { first: u64, last: u64, sources: List<Node> }

pub fn Fetch.covers(self, hash: u64) -> Bool { @first <= hash <= @last }

// What one node must fetch, and what it may drop. Each list is in ascending order, and its ranges
// don't overlap. Fetches touch only if their sources differ, and drops never do.
pub data Work<Node> { node: Node, fetches: List<Fetch<Node>> = [], drops: List<HashRange> = [] }

// Returns the work that takes a store from `count` replicas on this ring to `other_count` on the
// other. It lists just the nodes that have some, in ascending order.
//
// Careful: a drop is safe only once every node's fetches have finished, since the node that drops a
// range may be another's only live source for it.
pub fn Ring.plan_to(
  self,
  other: Ring<Node, K>,
  count: Count,
  other_count: Count,
) -> List<Work<Node>> fails DifferentKeyHash {
  var by_node = Map<Node, Work<Node>>()
  for change in @changes_to(other, count, other_count) {
    ReplicaChange { first, last, from, to } = change
    for node in to {
      if from.has(node) { continue }
      edit work = by_node.get_or_insert_by(node, () => Work { node })
      add_fetch(edit work.fetches, Fetch { first, last, sources: other.members_first(from) })
    }

    for node in from {
      if to.has(node) { continue }
      edit work = by_node.get_or_insert_by(node, () => Work { node })
      add_drop(edit work.drops, HashRange { first, last })
    }
  }

  var plan = by_node.values()
  plan.sort_with((a, b) => a.node < b.node)
  plan
}

// Returns the nodes that are on this ring and then the rest, each in the order that they had.
fn Ring.members_first(self, nodes: [Node]) -> List<Node> {
  nodes.filter(node => @weight(node) > 0) + nodes.filter(node => @weight(node) == 0)
}

// Extends the latest fetch if the new one carries straight on from it, with the same sources.
fn add_fetch<Node: Equal + Owned>(edit fetches: List<Fetch<Node>>, take fetch: Fetch<Node>) {
  if edit fetches.last() is some(latest)
      and touches(latest.last, fetch.first)
      and latest.sources == fetch.sources {
    latest.last = fetch.last
  } else {
    fetches.push(fetch)
  }
}

// Extends the latest drop if the new one carries straight on from it.
fn add_drop(edit drops: List<HashRange>, range: HashRange) {
  if edit drops.last() is some(latest) and touches(latest.last, range.first) {
    latest.last = range.last
  } else {
    drops.push(range)
  }
}
