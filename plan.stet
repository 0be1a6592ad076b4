// Turns the changes in replica lists into a plan of what each node fetches, and then drops.

part of hashring

// A range of hashes that a node has to copy, and the nodes that held it on the old ring. Those that
// have left the ring come last, since they may be dead. If no node held it, there are no sources.
pub data Fetch<Node> { first: u64, last: u64, sources: List<Node> }

pub fn Fetch.covers(self, hash: u64) -> Bool { @first <= hash <= @last }

Fetch<Node: Equal> is Joinable {
  fn bounds(self) -> HashRange { HashRange { first: @first, last: @last } }
  fn set_bounds(edit self, bounds: HashRange) { (@first, @last) = (bounds.first, bounds.last) }
  fn names_same_nodes(self, other: Self) -> Bool { @sources == other.sources }
}

// One node's part in a stage of a plan. It has at least one range, and they're in ascending order
// and don't overlap. Fetches touch only if their sources differ, and drops never do.
pub data Work<Node, Range> { node: Node, ranges: List<Range> = [] }

// Two stages, each of which lists just the nodes that have work in it, in ascending order. Finish
// every fetch before you start on the drops, since a node that drops a range may be another's only
// live source for it.
pub data Plan<Node> {
  fetches: List<Work<Node, Fetch<Node>>> = [],
  drops: List<Work<Node, HashRange>> = [],
}

// The old replica lists have nodes and the new ones don't, so a plan would drop every key.
pub data NoCopyLeft {}

NoCopyLeft is Shown {
  fn text(self) -> Text {
    "no copy of any key would be left, since the new ring is empty or the new count is 0"
  }
}

// A stage that's still being worked out.
type Draft<Node: Key + Copy + Owned, Range> = Map<Node, Work<Node, Range>>

// Returns the plan that takes a store from `count` replicas on this ring to `other_count` on the
// other. If both errors apply, it fails with DifferentKeyHash.
//
// The plan assumes that each key is on its replicas. If you wrote while a node was down, hand those
// keys back first, as README.md shows.
pub fn Ring.plan_to(self, other: Ring<Node, K>, count: Count, other_count: Count) -> Plan<Node>
    fails DifferentKeyHash | NoCopyLeft {
  spec copies = min(count, @members.size)
  spec other_copies = min(other_count, other.members.size)

  claim fails == (@hash_key != other.hash_key or (copies > 0 and other_copies == 0))
  claim (fails DifferentKeyHash) == (@hash_key != other.hash_key)
  claim if succeeds {
    is_stage(result.fetches) and every work in result.fetches { is_tidy_list(work.ranges) }
  }

  claim if succeeds {
    is_stage(result.drops) and every work in result.drops { is_tidy_list(work.ranges) }
  }

  claim if succeeds {
    every hash: u64 {
      (from, to) = (@replica_list(hash, count), other.replica_list(hash, other_count))
      (every work in result.fetches { other.are_fetches_at(work, hash, from, to) })
        and every node in to { from.has(node) or has_work(result.fetches, node) }
    }
  }

  claim if succeeds {
    every hash: u64 {
      (from, to) = (@replica_list(hash, count), other.replica_list(hash, other_count))
      (every work in result.drops { are_drops_at(work, hash, from, to) })
        and every node in from { to.has(node) or has_work(result.drops, node) }
    }
  }

  // On each ring, it walks at most one lap to start with, and then passes each point at most once.
  claim points.meet.calls.size <= @points.size + other.points.size
  claim sweep.put_first.calls.size <= @points.size + other.points.size

  if @hash_key != other.hash_key { fail DifferentKeyHash {} }
  if @keeps_copies(count) and not other.keeps_copies(other_count) { fail NoCopyLeft {} }

  changes = @changes_to(other, count, other_count)
  var fetches = Draft<Node, Fetch<Node>>(), drops = Draft<Node, HashRange>()
  for at, change in changes {
    invariant is_keyed(fetches) and is_keyed(drops)
    invariant every node: Node {
      is_work_below(
        self,
        other,
        count,
        other_count,
        share_of(fetches, drops, node),
        end_of(changes, at),
      )
    }

    spec earlier_fetches = fetches
    spec earlier_drops = drops
    other.add_fetches(edit fetches, change)
    add_drops(edit drops, change)
    prove change.from == @replica_list(change.first, count) and are_distinct(change.from)
    prove change.to == other.replica_list(change.first, other_count) and are_distinct(change.to)
    proof no_change_between(changes, at)
    prove every node: Node {
      is_work_below(
        self,
        other,
        count,
        other_count,
        share_of(fetches, drops, node),
        change.last + 1,
      )
    } by {
      (was, now) = (share_of(earlier_fetches, earlier_drops, node), share_of(fetches, drops, node))
      one_more_change(self, other, count, other_count, change, end_of(changes, at), was, now)
    }
  }

  proof no_change_between(changes, changes.size)
  prove every node: Node {
    is_whole_work(self, other, count, other_count, share_of(fetches, drops, node))
  } by {
    end = end_of(changes, changes.size)
    no_more_changes(self, other, count, other_count, end, share_of(fetches, drops, node))
  }

  prove every hash: u64 {
    (from, to) = (@replica_list(hash, count), other.replica_list(hash, other_count))
    (every node in to { from.has(node) or fetches.has(node) })
      and every node in from { to.has(node) or drops.has(node) }
  }

  Plan { fetches: in_node_order(fetches), drops: in_node_order(drops) }
}

// Whether the replica lists have any nodes. Either all of them do, or none does.
fn Ring.keeps_copies(self, count: Count) -> Bool { count > 0 and not @members.is_empty() }

// Has each node that's new to the change's list fetch its range. This is the new ring.
fn Ring.add_fetches(self, edit fetches: Draft<Node, Fetch<Node>>, change: ReplicaChange<Node>) {
  claim @adds_fetches(old fetches, fetches, change, change.to)

  for at, node in change.to {
    invariant @adds_fetches(old fetches, fetches, change, change.to[..at])

    if change.from.has(node) { continue }
    edit work = fetches.get_or_insert_by(node, () => Work { node })
    sources = @members_first(change.from)
    add_above(edit work.ranges, Fetch { first: change.first, last: change.last, sources })
  }
}

// Has each node that's gone from the change's list drop its range.
fn add_drops<Node: Key + Copy + Owned>(
  edit drops: Draft<Node, HashRange>,
  change: ReplicaChange<Node>,
) {
  claim adds_drops(old drops, drops, change, change.from)

  for at, node in change.from {
    invariant adds_drops(old drops, drops, change, change.from[..at])

    if change.to.has(node) { continue }
    edit work = drops.get_or_insert_by(node, () => Work { node })
    add_above(edit work.ranges, HashRange { first: change.first, last: change.last })
  }
}

fn in_node_order<Node: Ordered + Key + Copy + Owned, Range: Copy + Owned>(
  draft: Draft<Node, Range>,
) -> List<Work<Node, Range>> {
  claim if is_keyed(draft) {
    is_stage(result) and every work in result { identical(work, work_of(draft, work.node)) }
  }

  claim if is_keyed(draft) {
    every node: Node {
      if draft.has(node) { has_work(result, node) }
    }
  }

  var stage = draft.values()
  prove is_strict_weak_order(stage, (a, b) => a.node < b.node)
  stage.sort_with((a, b) => a.node < b.node)
  stage
}

// Returns the nodes that are on this ring and then the rest, each in the order that they had.
fn Ring.members_first(self, nodes: [Node]) -> List<Node> {
  claim result == @sources_for(nodes)

  nodes.filter(node => @weight(node) > 0) + nodes.filter(node => @weight(node) == 0)
}
