// Turns the changes in replica lists into a plan of what each node fetches, and then drops.

part of hashring

// A range of hashes that a node has to copy, and the nodes that held it on the old ring. Those that
// have left the ring come last, since they may be dead. If no node held it, there are no sources.
pub data Fetch<Node> { first: u64, last: u64, sources: List<Node> }

pub fn Fetch.covers(self, hash: u64) -> Bool { @first <= hash <= @last }

Fetch<Node: Equal> is Joinable {
  fn bounds(self) -> HashRange { HashRange { first: @first, last: @last } }
  fn set_bounds(edit self, bounds: HashRange) { (@first, @last) = (bounds.first, bounds.last) }
  fn names_same_nodes(self, other: Self) -> Bool { @sources == other.sources }
}

// One node's part in a stage of a plan. It has at least one range, and they're in ascending order
// and don't overlap. Fetches touch only if their sources differ, and drops never do.
pub data Work<Node, Range> { node: Node, ranges: List<Range> = [] }

// Two stages, each of which lists just the nodes that have work in it, in ascending order. Finish
// every fetch before you start on the drops, since a node that drops a range may be another's only
// live source for it.
pub data Plan<Node> {
  fetches: List<Work<Node, Fetch<Node>>> = [],
  drops: List<Work<Node, HashRange>> = [],
}

// The old replica lists have nodes and the new ones don't, so a plan would drop every key.
pub data NoCopyLeft {}

NoCopyLeft is Shown {
  fn text(self) -> Text {
    "no copy of any key would be left, since the new ring is empty or the new count is 0"
  }
}

// Returns the plan that takes a store from `count` replicas on this ring to `other_count` on the
// other. If both errors apply, it fails with DifferentKeyHash.
//
// The plan assumes that each key is on its replicas. If you wrote while a node was down, hand those
// keys back first, as README.md shows.
pub fn Ring.plan_to(self, other: Ring<Node, K>, count: Count, other_count: Count) -> Plan<Node>
    fails DifferentKeyHash | NoCopyLeft {
  spec copies = min(count, @members.size)
  spec other_copies = min(other_count, other.members.size)

  claim fails == (@hash_key != other.hash_key or (copies > 0 and other_copies == 0))
  claim (fails DifferentKeyHash) == (@hash_key != other.hash_key)
  claim if succeeds {
    is_stage(result.fetches) and every work in result.fetches { is_tidy_list(work.ranges) }
  }

  claim if succeeds {
    is_stage(result.drops) and every work in result.drops { is_tidy_list(work.ranges) }
  }

  claim if succeeds {
    every hash: u64 {
      (from, to) = (@replica_list(hash, count), other.replica_list(hash, other_count))
      (every work in result.fetches { are_fetches_at(work, hash, from, to, other) })
        and every node in to { from.has(node) or has_work(result.fetches, node) }
    }
  }

  claim if succeeds {
    every hash: u64 {
      (from, to) = (@replica_list(hash, count), other.replica_list(hash, other_count))
      (every work in result.drops { are_drops_at(work, hash, from, to) })
        and every node in from { to.has(node) or has_work(result.drops, node) }
    }
  }

  // On each ring, it walks at most one lap to start with, and then passes each point at most once.
  claim points.meet.calls.size <= @points.size + other.points.size
  claim sweep.put_first.calls.size <= @points.size + other.points.size

  if @hash_key != other.hash_key { fail DifferentKeyHash {} }
  if @keeps_copies(count) and not other.keeps_copies(other_count) { fail NoCopyLeft {} }

  changes = @changes_to(other, count, other_count)
  plan = plan_for(changes, other)
  proof plan_suits_rings(self, other, count, other_count, changes, plan)
  plan
}

// Whether the replica lists have any nodes. Either all of them do, or none does.
fn Ring.keeps_copies(self, count: Count) -> Bool { count > 0 and not @members.is_empty() }

// A stage that's still being worked out, which has the ranges of each node that has any.
type Draft<Node: Key + Copy + Owned, Range> = Map<Node, List<Range>>

// Makes both stages in one pass, since there may be millions of changes.
fn plan_for<Node: Ordered + Key + Copy + Owned, K>(
  changes: [ReplicaChange<Node>],
  new_ring: Ring<Node, K>,
) -> Plan<Node> {
  claim if are_sound(changes) { is_plan_for(result, changes, new_ring) }

  var fetches = Draft<Node, Fetch<Node>>(), drops = Draft<Node, HashRange>()
  for at, change in changes {
    // Each node has just the work that the earlier changes call for.
    invariant if are_sound(changes) { are_drafts_for(fetches, drops, changes[..at], new_ring) }

    spec earlier = (fetches, drops)
    add_fetches(edit fetches, change, new_ring)
    add_drops(edit drops, change)
    proof if are_sound(changes) {
      drafts_keep_up(earlier, (fetches, drops), changes, at, new_ring)
    }
  }

  Plan { fetches: in_node_order(fetches), drops: in_node_order(drops) }
}

// Has each node that's new to the change's list fetch its range.
fn add_fetches<Node: Ordered + Key + Copy + Owned, K>(
  edit draft: Draft<Node, Fetch<Node>>,
  change: ReplicaChange<Node>,
  new_ring: Ring<Node, K>,
) {
  claim is_handed_out(old draft, draft, fetch_for(change, new_ring), change.to, change.from)

  for at, node in change.to {
    invariant is_handed_out(
      old draft,
      draft,
      fetch_for(change, new_ring),
      change.to[..at],
      change.from,
    )

    if change.from.has(node) { continue }
    sources = new_ring.members_first(change.from)
    edit ranges = draft.get_or_insert_by(node, () => [])
    add_above(edit ranges, Fetch { first: change.first, last: change.last, sources })
  }
}

// Has each node that's gone from the change's list drop its range.
fn add_drops<Node: Key + Copy + Owned>(
  edit draft: Draft<Node, HashRange>,
  change: ReplicaChange<Node>,
) {
  claim is_handed_out(old draft, draft, drop_for(change), change.from, change.to)

  for at, node in change.from {
    invariant is_handed_out(old draft, draft, drop_for(change), change.from[..at], change.to)

    if change.to.has(node) { continue }
    edit ranges = draft.get_or_insert_by(node, () => [])
    add_above(edit ranges, HashRange { first: change.first, last: change.last })
  }
}

fn in_node_order<Node: Ordered + Key + Copy + Owned, Range: Copy + Owned>(
  draft: Draft<Node, Range>,
) -> List<Work<Node, Range>> {
  claim if has_no_idle_node(draft) { is_stage(result) }
  claim every work in result { identical(work.ranges, ranges_of(draft, work.node)) }
  claim every node: Node {
    if draft.has(node) { has_work(result, node) }
  }

  var stage = draft.map((node, ranges) => Work { node, ranges })
  prove is_strict_weak_order(stage, (a, b) => a.node < b.node)
  stage.sort_with((a, b) => a.node < b.node)
  stage
}

// Returns the nodes that are on this ring and then the rest, each in the order that they had.
fn Ring.members_first(self, nodes: [Node]) -> List<Node> {
  claim result == ordered_sources(nodes, self)

  nodes.filter(node => @weight(node) > 0) + nodes.filter(node => @weight(node) == 0)
}
