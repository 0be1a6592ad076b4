// Laws about several calls, which say what must never happen to a user's keys. This file is only
// here for its proofs, so the package's users can't import it.
//
// A generic law is proved only for the types that it's used with, so add each new one to
// use_every_law, in proofs/types.stet.

part proofs/laws, proofs/types

import ./hashring {
  Count, Density, Member, Move, Plan, Ring, Weight, differs_only_in, fetches_from, hashes_alike,
  hashes_keys_alike, joins_no_list, ordered_sources,
}

// However two rings differ, a key moves only off a node that shrank or onto one that grew.
pub proof fn no_needless_move<Node: Ordered + Key + Copy + Owned, K>(
  before: Ring<Node, K>,
  after: Ring<Node, K>,
  key: K,
) {
  require hashes_alike(before, after)
  claim if before.owner(key) is some(from) and after.owner(key) is some(to) and from != to {
    after.weight(from) < before.weight(from) or after.weight(to) > before.weight(to)
  }
}

// Rings with the same weights agree on every key, however they were built.
pub proof fn same_weights_same_owner<Node: Ordered + Key + Copy + Owned, K>(
  a: Ring<Node, K>,
  b: Ring<Node, K>,
  key: K,
) {
  require hashes_alike(a, b), every node: Node { a.weight(node) == b.weight(node) }
  claim a.owner(key) == b.owner(key)

  no_needless_move(a, b, key)
}

// They agree on its replicas too.
pub proof fn same_weights_same_replicas<Node: Ordered + Key + Copy + Owned, K>(
  a: Ring<Node, K>,
  b: Ring<Node, K>,
  key: K,
  count: Count,
) {
  require hashes_alike(a, b), every node: Node { a.weight(node) == b.weight(node) }
  claim if a.replicas(key, count) returns ours and b.replicas(key, count) returns theirs {
    ours == theirs
  }

  same_weights_same_members(a, b)
  if a.replicas(key, count) returns ours and b.replicas(key, count) returns theirs {
    one_walk_from_a_hash(a, b, a.hash_of(key), [], [], ours, theirs)
  }
}

// A replica list starts with the owner, and has only nodes that are on the ring, each once.
pub proof fn replicas_are_sound<Node: Ordered + Key + Copy + Owned, K>(
  ring: Ring<Node, K>,
  key: K,
  count: Count,
) {
  claim if ring.replicas(key, count) returns replicas {
    (count == 0 or replicas.first() == ring.owner(key))
      and every node in replicas { ring.weight(node) > 0 and replicas.count_of(node) == 1 }
  }
}

// No request goes to a node that's down or isn't on the ring, or to the same node twice.
pub proof fn never_names_a_down_node<Node: Ordered + Key + Copy + Owned, K>(
  ring: Ring<Node, K>,
  key: K,
  count: Count,
  down: [Node],
) {
  claim if ring.available_replicas(key, count, down) returns nodes {
    every node in nodes {
      not down.has(node) and ring.weight(node) > 0 and nodes.count_of(node) == 1
    }
  }
}

// No replica that's up is passed over, and if they're all up, the answer is the replica list.
pub proof fn replicas_that_are_up_stay<Node: Ordered + Key + Copy + Owned, K>(
  ring: Ring<Node, K>,
  key: K,
  count: Count,
  down: [Node],
) {
  claim if ring.replicas(key, count) returns replicas
      and ring.available_replicas(key, count, down) returns nodes {
    (every replica in replicas { down.has(replica) or nodes.has(replica) })
      and (nodes == replicas or any replica in replicas { down.has(replica) })
  }

  if ring.replicas(key, count) returns replicas
      and ring.available_replicas(key, count, down) returns nodes {
    prove every at, replica in replicas { down.has(replica) or nodes.has(replica) } by {
      is_not_passed_over(ring, ring.hash_of(key), down, nodes, replica, replicas[..at])
    }

    if every replica in replicas { not down.has(replica) } {
      no_more_than_are_up(ring, down, replicas)
      same_walk_if_all_up(ring, ring.hash_of(key), down, nodes, replicas)
    }
  }
}

// Only which of the ring's nodes are named matters, and not in what order or how often.
pub proof fn same_down_nodes_same_answer<Node: Ordered + Key + Copy + Owned, K>(
  ring: Ring<Node, K>,
  key: K,
  count: Count,
  down: [Node],
  other_down: [Node],
) {
  require every member in ring.members { down.has(member.node) == other_down.has(member.node) }
  claim if ring.available_replicas(key, count, down) returns ours
      and ring.available_replicas(key, count, other_down) returns theirs {
    ours == theirs
  }

  if ring.available_replicas(key, count, down) returns ours
      and ring.available_replicas(key, count, other_down) returns theirs {
    one_walk_from_a_hash(ring, ring, ring.hash_of(key), down, other_down, ours, theirs)
  }
}

// Someone who copies the keys that the moves cover leaves no key behind, copies none needlessly,
// and sends each from its old owner to its new one.
pub fn follow_moves<Node: Ordered + Key + Copy + Owned, K>(
  before: Ring<Node, K>,
  after: Ring<Node, K>,
  key: K,
) -> Move<Node>? {
  claim if hashes_keys_alike(before, after) {
    succeeds and match result {
      some(move) =>
        move.from != move.to and move.from == before.owner(key) and move.to == after.owner(key)
      none => before.owner(key) == after.owner(key)
    }
  }

  before.moves_to(after).first_where(move => move.covers(before.hash_of(key)))
}

// A key's hash is in a reported range just when its replica list changed, and that range names both
// lists.
pub proof fn changes_name_both_lists<Node: Ordered + Key + Copy + Owned, K>(
  before: Ring<Node, K>,
  after: Ring<Node, K>,
  count: Count,
  new_count: Count,
  key: K,
) {
  require hashes_keys_alike(before, after)
  claim if before.changes_to(after, count, new_count) returns changes
      and before.replicas(key, count) returns from
      and after.replicas(key, new_count) returns to {
    hash = before.hash_of(key)
    changes.any(change => change.covers(hash)) == (from != to) and every change in changes {
      if change.covers(hash) { change.from == from and change.to == to }
    }
  }
}

// A node that starts with what it holds on the old ring, and fetches and drops as planned, ends
// with what it holds on the new one. It never fetches what it has, or drops what it doesn't have.
pub proof fn plan_reaches_new_ring<Node: Ordered + Key + Copy + Owned, K>(
  before: Ring<Node, K>,
  after: Ring<Node, K>,
  count: Count,
  new_count: Count,
  node: Node,
  hash: u64,
) {
  claim if before.plan_to(after, count, new_count) returns plan
      and before.held_by(node, count) returns held
      and after.held_by(node, new_count) returns due {
    had = held.any(range => range.covers(hash))
    fetched = any work in plan.fetches {
      work.node == node and work.ranges.any(each => each.covers(hash))
    }

    dropped = any work in plan.drops {
      work.node == node and work.ranges.any(each => each.covers(hash))
    }

    ((had or fetched) and not dropped) == due.any(range => range.covers(hash))
      and not (fetched and had)
      and not (dropped and not had)
  }
}

// A fetch names just the nodes that held its range, and none that has left before one that hasn't.
// They all still have it, since the first stage can't drop anything.
pub proof fn sources_held_the_range<Node: Ordered + Key + Copy + Owned, K>(
  before: Ring<Node, K>,
  after: Ring<Node, K>,
  count: Count,
  new_count: Count,
  node: Node,
  hash: u64,
) {
  claim if before.plan_to(after, count, new_count) returns plan
      and before.held_by(node, count) returns held {
    every work in plan.fetches {
      every fetch in work.ranges {
        if fetch.covers(hash) {
          fetch.sources.has(node) == held.any(range => range.covers(hash))
            and every at in 1..fetch.sources.size {
              after.weight(fetch.sources[at - 1]) > 0 or after.weight(fetch.sources[at]) == 0
            }
        }
      }
    }
  }
}

// No plan drops the last copy of a key.
pub proof fn plan_keeps_a_copy<Node: Ordered + Key + Copy + Owned, K>(
  before: Ring<Node, K>,
  after: Ring<Node, K>,
  count: Count,
  new_count: Count,
  hash: u64,
) {
  claim if before.plan_to(after, count, new_count) returns plan
      and before.replicas_at(hash, count) returns had
      and after.replicas_at(hash, new_count) returns due {
    had.is_empty() or any node in due { ends_with_copy(plan, hash, had, node) }
  }

  // The new owner is one such node.
  if before.plan_to(after, count, new_count) returns plan
      and before.replicas_at(hash, count) returns had
      and after.replicas_at(hash, new_count) returns due
      and not had.is_empty() {
    prove not due.is_empty()
    prove ordered_sources(had, after).has(had[0])
    prove every work in plan.fetches {
      fetches_from(work.ranges, hash, ordered_sources(had, after))
    }

    prove ends_with_copy(plan, hash, had, due[0])
  }
}

// Whether the node had a key or fetches it from one that did, and then doesn't drop it.
pub spec fn ends_with_copy<Node: Equal>(
  plan: Plan<Node>,
  hash: u64,
  had: [Node],
  node: Node,
) -> Bool {
  fetched = any work in plan.fetches {
    work.node == node and any fetch in work.ranges {
      fetch.covers(hash) and any source in had { fetch.sources.has(source) }
    }
  }

  dropped = any work in plan.drops {
    work.node == node and any range in work.ranges { range.covers(hash) }
  }

  (had.has(node) or fetched) and not dropped
}

// With the count unchanged, when one node joins or gains weight, no other fetches anything. When
// one leaves or loses weight, no other drops anything.
pub proof fn no_needless_work<Node: Ordered + Key + Copy + Owned, K>(
  before: Ring<Node, K>,
  after: Ring<Node, K>,
  node: Node,
  count: Count,
) {
  require differs_only_in(before, after, node)
  claim if before.plan_to(after, count, count) returns plan {
    (every work in plan.fetches {
      work.node == node or after.weight(node) < before.weight(node)
    })
      and every work in plan.drops {
        work.node == node or after.weight(node) > before.weight(node)
      }
  }

  if before.plan_to(after, count, count) returns plan {
    prove every work in plan.fetches {
      if after.weight(node) >= before.weight(node) { work.node == node }
    } by {
      if work.node != node {
        joins_no_list(before, after, work.node, work.ranges[0].first, count)
      }
    }

    prove every work in plan.drops {
      if after.weight(node) <= before.weight(node) { work.node == node }
    } by {
      if work.node != node {
        joins_no_list(after, before, work.node, work.ranges[0].first, count)
      }
    }
  }
}

// Two nodes can join, leave or change weight in either order.
pub fn change_in_both_orders<Node: Ordered + Key + Copy + Owned, K>(
  ring: Ring<Node, K>,
  one: Member<Node>,
  another: Member<Node>,
  key: K,
) -> Bool {
  claim if succeeds and one.node != another.node { result }

  var a = copy ring, b = copy ring
  a.set_weight(one.node, one.weight)
  a.set_weight(another.node, another.weight)
  b.set_weight(another.node, another.weight)
  b.set_weight(one.node, one.weight)
  proof if one.node != another.node { same_weights_same_owner(a, b, key) }
  a.owner(key) == b.owner(key)
}

// Adding a node or raising its weight moves keys only onto it, and lowering its weight moves only
// keys that it held.
pub fn change_weight<Node: Ordered + Key + Copy + Owned, K>(
  edit ring: Ring<Node, K>,
  node: Node,
  weight: Weight,
  key: K,
) {
  claim if ring.owner(key) != (old ring).owner(key) {
    (weight > (old ring).weight(node) and ring.owner(key) == node)
      or (weight < (old ring).weight(node) and (old ring).owner(key) == node)
  }

  ring.set_weight(node, weight)
  proof no_needless_move(old ring, ring, key)
}

// Removing a node moves the keys that it held, and no others.
pub fn remove_node<Node: Ordered + Key + Copy + Owned, K>(
  edit ring: Ring<Node, K>,
  node: Node,
  key: K,
) {
  claim (ring.owner(key) != (old ring).owner(key)) == ((old ring).owner(key) == node)

  ring.remove(node)
  proof no_needless_move(old ring, ring, key)
}

// No call panics or runs forever, as long as the hash functions don't.
//
// This is a claim and not a `must` line in hashring.stet, which each user's release would have to
// prove again, and might fail to.
pub fn make_every_call<Node: Ordered + Key + Copy + Owned, K>(
  ring: Ring<Node, K>,
  other: Ring<Node, K>,
  listed: [Member<Node>],
  down: [Node],
  node: Node,
  weight: Weight,
  key: K,
  count: Count,
  other_count: Count,
) {
  claim never panics
  claim terminates

  hash = ring.hash_of(key)
  _ = (ring.weight(node), ring.owner(key), ring.replicas(key, count))
  _ = (ring.owner_at(hash), ring.replicas_at(hash, count))
  _ = (ring.available_replicas(key, count, down), ring.available_replicas_at(hash, count, down))
  _ = ring.moves_to(other).any(move => move.covers(hash)) catch _ { false }
  _ = ring.held_by(node, count).any(range => range.covers(hash))
  _ = ring.changes_to(other, count, other_count).any(change => change.covers(hash)) catch _ {
    false
  }

  _ = ring.plan_to(other, count, other_count).fetches
      .any(work => work.ranges.any(fetch => fetch.covers(hash))) catch _ {
    false
  }

  // Each change gets the ring as it came, so that no earlier one narrows what it's proved for.
  var removed = copy ring, weighted = copy ring, replaced = copy ring
  removed.remove(node)
  weighted.set_weight(node, weight) catch _ {}
  replaced.set_members(listed) catch _ {}
}
