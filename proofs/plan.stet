// Why the plan that's made from a list of changes is right for the two rings.

part of hashring

// What a plan needs of its changes, which those of changes_to always meet.
spec fn are_sound<Node: Equal>(changes: [ReplicaChange<Node>]) -> Bool {
  is_tidy_list(changes)
    and every change in changes { are_distinct(change.from) and are_distinct(change.to) }
}

spec fn is_gained_by<Node: Equal>(change: ReplicaChange<Node>, node: Node) -> Bool {
  change.to.has(node) and not change.from.has(node)
}

spec fn is_lost_by<Node: Equal>(change: ReplicaChange<Node>, node: Node) -> Bool {
  change.from.has(node) and not change.to.has(node)
}

spec fn fetch_for<Node: Ordered + Key + Copy + Owned, K>(
  change: ReplicaChange<Node>,
  new_ring: Ring<Node, K>,
) -> Fetch<Node> {
  Fetch { first: change.first, last: change.last, sources: ordered_sources(change.from, new_ring) }
}

spec fn drop_for<Node>(change: ReplicaChange<Node>) -> HashRange {
  HashRange { first: change.first, last: change.last }
}

// Whether these are just the fetches that the changes call for from the node.
spec fn are_fetches_for<Node: Ordered + Key + Copy + Owned, K>(
  fetches: [Fetch<Node>],
  node: Node,
  changes: [ReplicaChange<Node>],
  new_ring: Ring<Node, K>,
) -> Bool {
  opaque
  is_tidy_list(fetches)
    and (every hash: u64 {
      any_covers(fetches, hash) == any change in changes {
        change.first <= hash <= change.last and is_gained_by(change, node)
      }
    })
    and every change in changes {
      every hash: u64 {
        if change.first <= hash <= change.last {
          fetches_from(fetches, hash, ordered_sources(change.from, new_ring))
        }
      }
    }
}

// The same, for its drops.
spec fn are_drops_for<Node: Equal>(
  drops: [HashRange],
  node: Node,
  changes: [ReplicaChange<Node>],
) -> Bool {
  opaque
  is_tidy_list(drops) and every hash: u64 {
    any_covers(drops, hash) == any change in changes {
      change.first <= hash <= change.last and is_lost_by(change, node)
    }
  }
}

// Whether each node has just the work that the changes call for, and is left out if that's none.
spec fn is_plan_for<Node: Ordered + Key + Copy + Owned, K>(
  plan: Plan<Node>,
  changes: [ReplicaChange<Node>],
  new_ring: Ring<Node, K>,
) -> Bool {
  is_stage(plan.fetches)
    and is_stage(plan.drops)
    and (every work in plan.fetches { are_fetches_for(work.ranges, work.node, changes, new_ring) })
    and (every work in plan.drops { are_drops_for(work.ranges, work.node, changes) })
    and every node: Node {
      (has_work(plan.fetches, node) or are_fetches_for([], node, changes, new_ring))
        and (has_work(plan.drops, node) or are_drops_for([], node, changes))
    }
}

// The same, for a plan that's still being worked out.
spec fn are_drafts_for<Node: Ordered + Key + Copy + Owned, K>(
  fetches: Draft<Node, Fetch<Node>>,
  drops: Draft<Node, HashRange>,
  changes: [ReplicaChange<Node>],
  new_ring: Ring<Node, K>,
) -> Bool {
  has_no_idle_node(fetches) and has_no_idle_node(drops) and every node: Node {
    are_fetches_for(ranges_of(fetches, node), node, changes, new_ring)
      and are_drops_for(ranges_of(drops, node), node, changes)
  }
}

spec fn ranges_of<Node: Key + Copy + Owned, Range: Copy + Owned>(
  draft: Draft<Node, Range>,
  node: Node,
) -> List<Range> {
  draft.get(node) else []
}

spec fn has_no_idle_node<Node: Key + Copy + Owned, Range: Copy + Owned>(
  draft: Draft<Node, Range>,
) -> Bool {
  every _, ranges in draft { ranges.size > 0 }
}

// Whether each of the nodes that isn't exempt has been given the range, and nothing else has
// happened.
spec fn is_handed_out<Node: Key + Copy + Owned, Range: Span + Copy + Owned>(
  earlier: Draft<Node, Range>,
  later: Draft<Node, Range>,
  range: Range,
  nodes: [Node],
  exempt: [Node],
) -> Bool {
  if has_no_idle_node(earlier) and are_distinct(nodes) {
    has_no_idle_node(later) and every node: Node {
      (was, now) = (ranges_of(earlier, node), ranges_of(later, node))
      if nodes.has(node) and not exempt.has(node) {
        is_extended(was, now, range)
      } else {
        identical(now, was)
      }
    }
  }
}

// Whether `now` is `was` with one more range, given that it's above all the others.
spec fn is_extended<Range: Span>(was: [Range], now: [Range], added: Range) -> Bool {
  opaque
  if is_tidy_list(was)
      and added.start() <= added.end()
      and every range in was { range.end() < added.start() } {
    is_tidy_list(now)
      and (every hash: u64 {
        any_covers(now, hash) == (any_covers(was, hash) or added.start() <= hash <= added.end())
      })
      and every range in now {
        every hash: u64 {
          if range.start() <= hash <= range.end() {
            if hash >= added.start() {
              range.is_like(added)
            } else {
              any earlier in was {
                earlier.start() <= hash <= earlier.end() and range.is_like(earlier)
              }
            }
          }
        }
      }
  }
}

proof fn earlier_ranges_are_lower<Range: Span>(ranges: [Range], at: Int) {
  require is_tidy_list(ranges), 0 <= at < ranges.size
  claim every earlier in ranges[..at] { earlier.end() < ranges[at].start() }
}

// Drafts that were right for the changes before this one are right once it's handed out too.
proof fn drafts_keep_up<Node: Ordered + Key + Copy + Owned, K>(
  earlier: (Draft<Node, Fetch<Node>>, Draft<Node, HashRange>),
  later: (Draft<Node, Fetch<Node>>, Draft<Node, HashRange>),
  changes: [ReplicaChange<Node>],
  at: Int,
  new_ring: Ring<Node, K>,
) {
  require are_sound(changes), 0 <= at < changes.size

  spec change = changes[at]

  require are_drafts_for(earlier.0, earlier.1, changes[..at], new_ring)
  require is_handed_out(earlier.0, later.0, fetch_for(change, new_ring), change.to, change.from)
  require is_handed_out(earlier.1, later.1, drop_for(change), change.from, change.to)

  claim are_drafts_for(later.0, later.1, changes[..at + 1], new_ring)

  // A node's last hash so far is in an earlier change, so this one is above all of its ranges.
  earlier_ranges_are_lower(changes, at)
  prove every node: Node {
    are_fetches_for(ranges_of(later.0, node), node, changes[..at + 1], new_ring)
  } by {
    was = ranges_of(earlier.0, node)
    prove are_fetches_for(was, node, changes[..at], new_ring)
    prove every range in was { any_covers(was, range.last) and range.last < change.first }
  }

  prove every node: Node {
    are_drops_for(ranges_of(later.1, node), node, changes[..at + 1])
  } by {
    was = ranges_of(earlier.1, node)
    prove are_drops_for(was, node, changes[..at])
    prove every range in was { any_covers(was, range.last) and range.last < change.first }
  }
}

// A hash that's in a change has that change's lists, and any other has the same list on both rings.
proof fn plan_suits_rings<Node: Ordered + Key + Copy + Owned, K>(
  before: Ring<Node, K>,
  after: Ring<Node, K>,
  count: Count,
  new_count: Count,
  changes: [ReplicaChange<Node>],
  plan: Plan<Node>,
) {
  require every change in changes { is_true_change(before, after, count, new_count, change) }
  require every hash: u64 {
    any_covers(changes, hash)
      or before.replica_list(hash, count) == after.replica_list(hash, new_count)
  }

  require is_tidy_list(changes)
  require if are_sound(changes) { is_plan_for(plan, changes, after) }

  claim are_sound(changes) by {
    prove every change in changes {
      change.from == before.replica_list(change.first, count)
        and change.to == after.replica_list(change.first, new_count)
    }
  }

  claim every hash: u64 {
    (from, to) = (before.replica_list(hash, count), after.replica_list(hash, new_count))
    (every work in plan.fetches { are_fetches_at(work, hash, from, to, after) })
      and every node in to { from.has(node) or has_work(plan.fetches, node) }
  }

  claim every hash: u64 {
    (from, to) = (before.replica_list(hash, count), after.replica_list(hash, new_count))
    (every work in plan.drops { are_drops_at(work, hash, from, to) })
      and every node in from { to.has(node) or has_work(plan.drops, node) }
  }
}
