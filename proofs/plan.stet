// What the prover needs to check the plan's claims.

part of hashring

spec fn work_of<Node: Key + Copy + Owned, Range: Copy + Owned>(
  draft: Draft<Node, Range>,
  node: Node,
) -> Work<Node, Range> {
  draft.get(node) else Work { node }
}

// One node's work in both stages.
data Share<Node> { node: Node, fetches: List<Fetch<Node>>, drops: List<HashRange> }

spec fn share_of<Node: Key + Copy + Owned>(
  fetches: Draft<Node, Fetch<Node>>,
  drops: Draft<Node, HashRange>,
  node: Node,
) -> Share<Node> {
  Share { node, fetches: work_of(fetches, node).ranges, drops: work_of(drops, node).ranges }
}

// Whether each entry is its own node's work, and has something to do.
spec fn is_keyed<Node: Key + Copy + Owned, Range: Copy + Owned>(draft: Draft<Node, Range>) -> Bool {
  every node, work in draft { work.node == node and work.ranges.size > 0 }
}

// Whether `now` is `was` with one more fetch, given that it's above all the others.
spec fn adds_fetch<Node: Equal>(
  was: [Fetch<Node>],
  now: [Fetch<Node>],
  first: u64,
  last: u64,
  sources: [Node],
) -> Bool {
  opaque
  if is_tidy_list(was) and first <= last and every fetch in was { fetch.last < first } {
    is_tidy_list(now)
      and (every fetch in now { fetch.last <= last })
      and (every hash: u64 {
        any_covers(now, hash) == (any_covers(was, hash) or first <= hash <= last)
      })
      and every fetch in now {
        every hash: u64 {
          if fetch.first <= hash <= fetch.last {
            if hash >= first {
              fetch.sources == sources
            } else {
              any earlier in was {
                earlier.first <= hash <= earlier.last and earlier.sources == fetch.sources
              }
            }
          }
        }
      }
  }
}

// Whether `now` is `was` with one more range, given that it's above all the others.
spec fn adds_range(was: [HashRange], now: [HashRange], first: u64, last: u64) -> Bool {
  opaque
  if is_tidy_list(was) and first <= last and every range in was { range.last < first } {
    is_tidy_list(now) and (every range in now { range.last <= last }) and every hash: u64 {
      any_covers(now, hash) == (any_covers(was, hash) or first <= hash <= last)
    }
  }
}

// Whether these nodes of the change's new list have been given their fetches, and nothing else has
// happened. This is the new ring.
spec fn Ring.adds_fetches(
  self,
  earlier: Draft<Node, Fetch<Node>>,
  later: Draft<Node, Fetch<Node>>,
  change: ReplicaChange<Node>,
  done: [Node],
) -> Bool {
  if is_keyed(earlier) and are_distinct(change.to) {
    is_keyed(later) and every node: Node {
      (was, now) = (work_of(earlier, node).ranges, work_of(later, node).ranges)
      if done.has(node) and not change.from.has(node) {
        adds_fetch(was, now, change.first, change.last, @sources_for(change.from))
      } else {
        now == was
      }
    }
  }
}

// The same, for the drops of these nodes of the old list.
spec fn adds_drops<Node: Key + Copy + Owned>(
  earlier: Draft<Node, HashRange>,
  later: Draft<Node, HashRange>,
  change: ReplicaChange<Node>,
  done: [Node],
) -> Bool {
  if is_keyed(earlier) and are_distinct(change.from) {
    is_keyed(later) and every node: Node {
      (was, now) = (work_of(earlier, node).ranges, work_of(later, node).ranges)
      if done.has(node) and not change.to.has(node) {
        adds_range(was, now, change.first, change.last)
      } else {
        now == was
      }
    }
  }
}

// The hash just past the first few changes.
spec fn end_of<Node>(changes: [ReplicaChange<Node>], done: Int) -> Int {
  if 0 < done <= changes.size { changes[done - 1].last + 1 } else { 0 }
}

// Whether both stages are right for a hash whose replica list goes from one of these to the other.
spec fn Ring.is_work_at(self, work: Share<Node>, hash: u64, from: [Node], to: [Node]) -> Bool {
  @are_fetches_at(Work { node: work.node, ranges: work.fetches }, hash, from, to)
    and are_drops_at(Work { node: work.node, ranges: work.drops }, hash, from, to)
}

// Whether the work is right for the hashes below `end`, and has nothing for the rest.
spec fn is_work_below<Node: Ordered + Key + Copy + Owned, K>(
  before: Ring<Node, K>,
  after: Ring<Node, K>,
  count: Count,
  new_count: Count,
  work: Share<Node>,
  end: Int,
) -> Bool {
  opaque
  is_tidy_list(work.fetches)
    and is_tidy_list(work.drops)
    and (every fetch in work.fetches { fetch.last < end })
    and (every range in work.drops { range.last < end })
    and every hash: u64 {
      if hash < end {
        after.is_work_at(
          work,
          hash,
          before.replica_list(hash, count),
          after.replica_list(hash, new_count),
        )
      }
    }
}

spec fn is_whole_work<Node: Ordered + Key + Copy + Owned, K>(
  before: Ring<Node, K>,
  after: Ring<Node, K>,
  count: Count,
  new_count: Count,
  work: Share<Node>,
) -> Bool {
  is_tidy_list(work.fetches) and is_tidy_list(work.drops) and every hash: u64 {
    after.is_work_at(
      work,
      hash,
      before.replica_list(hash, count),
      after.replica_list(hash, new_count),
    )
  }
}

// Changes are in order, so none has a hash that's between two neighbors, or after the last.
proof fn no_change_between<Node: Equal>(changes: [ReplicaChange<Node>], done: Int) {
  require 0 <= done <= changes.size, every change in changes { change.first <= change.last }
  require every at in 1..changes.size { precedes(changes[at - 1], changes[at]) }
  claim every hash: u64 {
    if end_of(changes, done) <= hash and (done == changes.size or hash < changes[done].first) {
      not any_covers(changes, hash)
    }
  }
}

proof fn one_more_change<Node: Ordered + Key + Copy + Owned, K>(
  before: Ring<Node, K>,
  after: Ring<Node, K>,
  count: Count,
  new_count: Count,
  change: ReplicaChange<Node>,
  end: Int,
  was: Share<Node>,
  now: Share<Node>,
) {
  require is_work_below(before, after, count, new_count, was, end), now.node == was.node
  require is_true_change(before, after, count, new_count, change), end <= change.first
  require every hash: u64 {
    if end <= hash < change.first {
      before.replica_list(hash, count) == after.replica_list(hash, new_count)
    }
  }

  require if change.to.has(was.node) and not change.from.has(was.node) {
    adds_fetch(was.fetches, now.fetches, change.first, change.last, after.sources_for(change.from))
  } else {
    now.fetches == was.fetches
  }

  require if change.from.has(was.node) and not change.to.has(was.node) {
    adds_range(was.drops, now.drops, change.first, change.last)
  } else {
    now.drops == was.drops
  }

  claim is_work_below(before, after, count, new_count, now, change.last + 1)
}

proof fn no_more_changes<Node: Ordered + Key + Copy + Owned, K>(
  before: Ring<Node, K>,
  after: Ring<Node, K>,
  count: Count,
  new_count: Count,
  end: Int,
  work: Share<Node>,
) {
  require is_work_below(before, after, count, new_count, work, end)
  require every hash: u64 {
    if end <= hash {
      before.replica_list(hash, count) == after.replica_list(hash, new_count)
    }
  }

  claim is_whole_work(before, after, count, new_count, work)
}
