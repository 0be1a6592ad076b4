// Turns the changes in replica lists into work for each node.

part of hashring

// A range of hashes that a node has to copy, and the nodes that held it on the old ring. Those that
// have left the ring come last, since they may be dead. If no node held it, there are no sources.
pub data Fetch<Node> { first: u64, last: u64, sources: List<Node> }

pub fn Fetch.covers(self, hash: u64) -> Bool { @first <= hash <= @last }

// What one node must fetch, and what it may drop. Each list is in ascending order, and its ranges
// don't overlap. Fetches touch only if their sources differ, and drops never do.
pub data Work<Node> { node: Node, fetches: List<Fetch<Node>> = [], drops: List<HashRange> = [] }

// Returns the work that takes a store from `count` replicas on this ring to `other_count` on the
// other. It lists just the nodes that have some, in ascending order.
//
// Careful: a drop is safe only once every node's fetches have finished, since the node that drops a
// range may be another's only live source for it.
pub fn Ring.plan_to(
  self,
  other: Ring<Node, K>,
  count: Count,
  other_count: Count,
) -> List<Work<Node>> fails DifferentKeyHash {
  claim fails == (@hash_key != other.hash_key)
  claim if succeeds {
    every j in 0..result.size {
      is_tidy_work(result[j]) and every i in 0..j { result[i].node < result[j].node }
    }
  }

  claim if succeeds {
    every hash: u64 {
      (from, to) = (@replica_list(hash, count), other.replica_list(hash, other_count))
      (every work in result { other.is_work_at(work, hash, from, to) }) and every node: Node {
        from.has(node) == to.has(node) or any work in result { work.node == node }
      }
    }
  }

  // On each ring, it walks at most one lap to start with, and then passes each point at most once.
  claim points.meet.calls.size <= @points.size + other.points.size
  claim sweep.put_first.calls.size <= @points.size + other.points.size

  changes = @changes_to(other, count, other_count)
  var by_node = Map<Node, Work<Node>>()
  for at, change in changes {
    invariant is_keyed(by_node)
    invariant every node: Node {
      is_work_below(self, other, count, other_count, work_of(by_node, node), end_of(changes, at))
    }

    spec earlier = by_node
    other.add_fetches(edit by_node, change)
    add_drops(edit by_node, change)
    prove change.from == @replica_list(change.first, count) and are_distinct(change.from)
    prove change.to == other.replica_list(change.first, other_count) and are_distinct(change.to)
    proof no_change_between(changes, at)
    prove every node: Node {
      is_work_below(self, other, count, other_count, work_of(by_node, node), change.last + 1)
    } by {
      (was, now) = (work_of(earlier, node), work_of(by_node, node))
      one_more_change(self, other, count, other_count, change, end_of(changes, at), was, now)
    }
  }

  proof no_change_between(changes, changes.size)
  prove every node: Node {
    is_whole_work(self, other, count, other_count, work_of(by_node, node))
  } by {
    end = end_of(changes, changes.size)
    no_more_changes(self, other, count, other_count, end, work_of(by_node, node))
  }

  in_node_order(by_node)
}

// Has each node that's new to the change's list fetch its range. This is the new ring.
fn Ring.add_fetches(self, edit by_node: Map<Node, Work<Node>>, change: ReplicaChange<Node>) {
  claim @adds_fetches(old by_node, by_node, change, change.to)

  for at, node in change.to {
    invariant @adds_fetches(old by_node, by_node, change, change.to[..at])

    if change.from.has(node) { continue }
    edit work = by_node.get_or_insert_by(node, () => Work { node })
    sources = @members_first(change.from)
    add_fetch(edit work.fetches, Fetch { first: change.first, last: change.last, sources })
  }
}

// Has each node that's gone from the change's list drop its range.
fn add_drops<Node: Key + Copy + Owned>(
  edit by_node: Map<Node, Work<Node>>,
  change: ReplicaChange<Node>,
) {
  claim adds_drops(old by_node, by_node, change, change.from)

  for at, node in change.from {
    invariant adds_drops(old by_node, by_node, change, change.from[..at])

    if change.to.has(node) { continue }
    edit work = by_node.get_or_insert_by(node, () => Work { node })
    add_drop(edit work.drops, HashRange { first: change.first, last: change.last })
  }
}

fn in_node_order<Node: Ordered + Key + Copy + Owned>(
  by_node: Map<Node, Work<Node>>,
) -> List<Work<Node>> {
  claim if is_keyed(by_node) {
    every j in 0..result.size {
      by_node.has(result[j].node)
        and identical(result[j], work_of(by_node, result[j].node))
        and every i in 0..j { result[i].node < result[j].node }
    }
  }

  claim if is_keyed(by_node) {
    every node, _ in by_node {
      any work in result { work.node == node }
    }
  }

  var plan = by_node.values()
  prove is_strict_weak_order(plan, (a, b) => a.node < b.node)
  plan.sort_with((a, b) => a.node < b.node)
  plan
}

// Returns the nodes that are on this ring and then the rest, each in the order that they had.
fn Ring.members_first(self, nodes: [Node]) -> List<Node> {
  claim result == @sources_for(nodes)

  nodes.filter(node => @weight(node) > 0) + nodes.filter(node => @weight(node) == 0)
}

// Extends the latest fetch if the new one carries straight on from it, with the same sources.
fn add_fetch<Node: Equal + Owned>(edit fetches: List<Fetch<Node>>, take fetch: Fetch<Node>) {
  claim not fetches.is_empty()
  claim adds_fetch(old fetches, fetches, (old fetch).first, (old fetch).last, (old fetch).sources)

  if edit fetches.last() is some(latest)
      and touches(latest.last, fetch.first)
      and latest.sources == fetch.sources {
    latest.last = fetch.last
  } else {
    fetches.push(fetch)
  }
}

// Extends the latest drop if the new one carries straight on from it.
fn add_drop(edit drops: List<HashRange>, range: HashRange) {
  claim not drops.is_empty() and adds_range(old drops, drops, range.first, range.last)

  if edit drops.last() is some(latest) and touches(latest.last, range.first) {
    latest.last = range.last
  } else {
    drops.push(range)
  }
}
