// What the prover needs to check the plan's claims.

part of hashring

spec fn work_of<Node: Key + Copy + Owned>(
  by_node: Map<Node, Work<Node>>,
  node: Node,
) -> Work<Node> {
  by_node.get(node) else Work { node }
}

// Whether each entry is its own node's work, and has something to do.
spec fn is_keyed<Node: Key + Copy + Owned>(by_node: Map<Node, Work<Node>>) -> Bool {
  every node, work in by_node {
    work.node == node and work.fetches.size + work.drops.size > 0
  }
}

// Whether `now` is `was` with one more fetch, given that it's above all the others.
spec fn adds_fetch<Node: Equal>(
  was: [Fetch<Node>],
  now: [Fetch<Node>],
  first: u64,
  last: u64,
  sources: [Node],
) -> Bool {
  opaque
  if are_tidy_fetches(was) and first <= last and every fetch in was { fetch.last < first } {
    are_tidy_fetches(now)
      and (every fetch in now { fetch.last <= last })
      and (every hash: u64 {
        has_fetch(now, hash) == (has_fetch(was, hash) or first <= hash <= last)
      })
      and every fetch in now {
        every hash: u64 {
          if fetch.first <= hash <= fetch.last {
            if hash >= first {
              fetch.sources == sources
            } else {
              any earlier in was {
                earlier.first <= hash <= earlier.last and earlier.sources == fetch.sources
              }
            }
          }
        }
      }
  }
}

// Whether `now` is `was` with one more range, given that it's above all the others.
spec fn adds_range(was: [HashRange], now: [HashRange], first: u64, last: u64) -> Bool {
  opaque
  if are_apart(was) and first <= last and every range in was { range.last < first } {
    are_apart(now) and (every range in now { range.last <= last }) and every hash: u64 {
      has_hash(now, hash) == (has_hash(was, hash) or first <= hash <= last)
    }
  }
}

// Whether these nodes of the change's new list have been given their fetches, and nothing else has
// happened. This is the new ring.
spec fn Ring.adds_fetches(
  self,
  earlier: Map<Node, Work<Node>>,
  later: Map<Node, Work<Node>>,
  change: ReplicaChange<Node>,
  done: [Node],
) -> Bool {
  if is_keyed(earlier) and are_distinct(change.to) {
    is_keyed(later) and every node: Node {
      (was, now) = (work_of(earlier, node), work_of(later, node))
      now.drops == was.drops
        and if done.has(node) and not change.from.has(node) {
          adds_fetch(was.fetches, now.fetches, change.first, change.last, @sources_for(change.from))
        } else {
          now.fetches == was.fetches
        }
    }
  }
}

// The same, for the drops of these nodes of the old list.
spec fn adds_drops<Node: Key + Copy + Owned>(
  earlier: Map<Node, Work<Node>>,
  later: Map<Node, Work<Node>>,
  change: ReplicaChange<Node>,
  done: [Node],
) -> Bool {
  if is_keyed(earlier) and are_distinct(change.from) {
    is_keyed(later) and every node: Node {
      (was, now) = (work_of(earlier, node), work_of(later, node))
      now.fetches == was.fetches
        and if done.has(node) and not change.to.has(node) {
          adds_range(was.drops, now.drops, change.first, change.last)
        } else {
          now.drops == was.drops
        }
    }
  }
}

// The hash just past the first few changes.
spec fn end_of<Node>(changes: [ReplicaChange<Node>], done: Int) -> Int {
  if 0 < done <= changes.size { changes[done - 1].last + 1 } else { 0 }
}

// Whether the work is right for the hashes below `end`, and has nothing for the rest.
spec fn is_work_below<Node: Ordered + Key + Copy + Owned, K>(
  before: Ring<Node, K>,
  after: Ring<Node, K>,
  count: Count,
  new_count: Count,
  work: Work<Node>,
  end: Int,
) -> Bool {
  opaque
  are_tidy_fetches(work.fetches)
    and are_apart(work.drops)
    and (every fetch in work.fetches { fetch.last < end })
    and (every range in work.drops { range.last < end })
    and every hash: u64 {
      if hash < end {
        after.is_work_at(
          work,
          hash,
          before.replica_list(hash, count),
          after.replica_list(hash, new_count),
        )
      }
    }
}

spec fn is_whole_work<Node: Ordered + Key + Copy + Owned, K>(
  before: Ring<Node, K>,
  after: Ring<Node, K>,
  count: Count,
  new_count: Count,
  work: Work<Node>,
) -> Bool {
  are_tidy_fetches(work.fetches) and are_apart(work.drops) and every hash: u64 {
    after.is_work_at(
      work,
      hash,
      before.replica_list(hash, count),
      after.replica_list(hash, new_count),
    )
  }
}

// Changes are in order, so none has a hash that's between two neighbors, or after the last.
proof fn no_change_between<Node: Equal>(changes: [ReplicaChange<Node>], done: Int) {
  require 0 <= done <= changes.size, every change in changes { change.first <= change.last }
  require every at in 1..changes.size { is_change_before(changes[at - 1], changes[at]) }
  claim every hash: u64 {
    if end_of(changes, done) <= hash and (done == changes.size or hash < changes[done].first) {
      not has_change(changes, hash)
    }
  }
}

proof fn one_more_change<Node: Ordered + Key + Copy + Owned, K>(
  before: Ring<Node, K>,
  after: Ring<Node, K>,
  count: Count,
  new_count: Count,
  change: ReplicaChange<Node>,
  end: Int,
  was: Work<Node>,
  now: Work<Node>,
) {
  require is_work_below(before, after, count, new_count, was, end), now.node == was.node
  require is_true_change(before, after, count, new_count, change), end <= change.first
  require every hash: u64 {
    if end <= hash < change.first {
      before.replica_list(hash, count) == after.replica_list(hash, new_count)
    }
  }

  require if change.to.has(was.node) and not change.from.has(was.node) {
    adds_fetch(was.fetches, now.fetches, change.first, change.last, after.sources_for(change.from))
  } else {
    now.fetches == was.fetches
  }

  require if change.from.has(was.node) and not change.to.has(was.node) {
    adds_range(was.drops, now.drops, change.first, change.last)
  } else {
    now.drops == was.drops
  }

  claim is_work_below(before, after, count, new_count, now, change.last + 1)
}

proof fn no_more_changes<Node: Ordered + Key + Copy + Owned, K>(
  before: Ring<Node, K>,
  after: Ring<Node, K>,
  count: Count,
  new_count: Count,
  end: Int,
  work: Work<Node>,
) {
  require is_work_below(before, after, count, new_count, work, end)
  require every hash: u64 {
    if end <= hash {
      before.replica_list(hash, count) == after.replica_list(hash, new_count)
    }
  }

  claim is_whole_work(before, after, count, new_count, work)
}
