// Laws about several calls, which say what must never happen to a user's keys. This file is only
// here for its proofs, so the package's users can't import it.
import ./hashring { Count, Density, Member, Ring, Weight, hashes_alike, ring_with_hashes }

pub type AnyRing = Ring<Int, Int>

// However two rings differ, a key moves only off a node that shrank or onto one that grew.
pub proof fn no_needless_move(before: AnyRing, after: AnyRing, key: Int) {
  require hashes_alike(before, after)
  claim if before.owner(key) is some(from) and after.owner(key) is some(to) and from != to {
    after.weight(from) < before.weight(from) or after.weight(to) > before.weight(to)
  }
}

// Rings with the same weights agree on every key, however they were built.
pub proof fn same_weights_same_owner(a: AnyRing, b: AnyRing, key: Int) {
  require hashes_alike(a, b), every node: Int { a.weight(node) == b.weight(node) }
  claim a.owner(key) == b.owner(key)

  no_needless_move(a, b, key)
}

// They agree on its replicas too.
pub proof fn same_weights_same_replicas(a: AnyRing, b: AnyRing, key: Int, count: Count) {
  require hashes_alike(a, b), every node: Int { a.weight(node) == b.weight(node) }
  claim if a.replicas(key, count) returns ours and b.replicas(key, count) returns theirs {
    ours == theirs
  }

  same_weights_same_members(a, b)
  if a.replicas(key, count) returns ours and b.replicas(key, count) returns theirs {
    one_walk_from_a_hash(a, b, a.hash_of(key), ours, theirs)
  }
}

// This and the next lemma are steps in the proof above.
proof fn same_weights_same_members(a: AnyRing, b: AnyRing) {
  require every node: Int { a.weight(node) == b.weight(node) }
  claim a.members == b.members

  prove every member in a.members {
    a.weight(member.node) == member.weight and b.members.has(member)
  }

  prove every member in b.members {
    b.weight(member.node) == member.weight and a.members.has(member)
  }

  same_members_sorted(a.members, b.members, (x, y) => x.node < y.node)
}

proof fn one_walk_from_a_hash(a: AnyRing, b: AnyRing, hash: u64, ours: [Int], theirs: [Int]) {
  require hashes_alike(a, b), every node: Int { a.weight(node) == b.weight(node) }
  require every at, node in ours { a.is_next(hash, node, ours[..at]) }
  require every at, node in theirs { b.is_next(hash, node, theirs[..at]) }
  require ours.size == theirs.size
  decreases ours.size
  claim ours == theirs

  if ours.size > 0 {
    last = ours.size - 1
    one_walk_from_a_hash(a, b, hash, ours[..last], theirs[..last])
  }
}

// A replica list starts with the owner, and has only nodes that are on the ring, each once.
pub proof fn replicas_are_sound(ring: AnyRing, key: Int, count: Count) {
  claim if ring.replicas(key, count) returns replicas {
    (count == 0 or replicas.first() == ring.owner(key))
      and every node in replicas { ring.weight(node) > 0 and replicas.count_of(node) == 1 }
  }
}

// Two nodes can join a new ring in either order, whatever the hashes are.
pub fn join_in_both_orders(
  key_hashes: Map<Int, u64>,
  point_hashes: Map<(Int, u32), u64>,
  density: Density,
  key: Int,
) -> Bool {
  claim if succeeds { result }

  var a = ring_with_hashes(key_hashes, point_hashes, density)
  var b = copy a
  a.set_weight(1, 2)
  a.set_weight(2, 3)
  b.set_weight(2, 3)
  b.set_weight(1, 2)
  proof same_weights_same_owner(a, b, key)
  a.owner(key) == b.owner(key)
}

// Adding a node or raising its weight moves keys only onto it, and lowering its weight moves only
// keys that it held.
pub fn change_weight(edit ring: AnyRing, node: Int, weight: Weight, key: Int) {
  claim if ring.owner(key) != (old ring).owner(key) {
    (weight > (old ring).weight(node) and ring.owner(key) == node)
      or (weight < (old ring).weight(node) and (old ring).owner(key) == node)
  }

  ring.set_weight(node, weight)
  proof no_needless_move(old ring, ring, key)
}

// Removing a node moves the keys that it held, and no others.
pub fn remove_node(edit ring: AnyRing, node: Int, key: Int) {
  claim (ring.owner(key) != (old ring).owner(key)) == ((old ring).owner(key) == node)

  ring.remove(node)
  proof no_needless_move(old ring, ring, key)
}

// No call panics or runs forever, as long as the hash functions don't.
//
// This is a claim and not a `must` line in hashring.stet, which each user's release would have to
// prove again, and might fail to.
pub fn make_every_call(
  edit ring: AnyRing,
  other: AnyRing,
  listed: [Member<Int>],
  node: Int,
  weight: Weight,
  key: Int,
  count: Count,
) {
  claim never panics
  claim terminates

  _ = (ring.weight(node), ring.owner(key), ring.replicas(key, count))
  _ = ring.moves_to(other) catch _ { [] }
  ring.remove(node)
  ring.set_weight(node, weight) catch _ {}
  ring.set_members(listed) catch _ {}
}
