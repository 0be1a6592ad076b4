// Tries the hash functions that README.md gives.
import hashring { Member, Ring }
import xxh

fn hash_key(key: Str) -> u64 { xxh.xxh64(key) }
fn hash_point(server: Str, number: u32) -> u64 { xxh.xxh64(server, seed: number) }

fn hash_key_32(key: Str) -> u64 { xxh.xxh32(key) }
fn hash_point_32(server: Str, number: u32) -> u64 { xxh.xxh64(server, seed: number) >> 32 }

fn with_ten_nodes(take empty: Ring<Text, Str>) -> Ring<Text, Str> {
  var ring = empty
  ring.set_members(List.filled_by(10, n => Member<Text> { node: "server-{n}" }))
  ring
}

// Returns how many of 1,000 keys each node owns, from fewest to most.
fn shares(ring: Ring<Text, Str>) -> List<Int> {
  keys = List.filled_by(1_000, n => "user:{n}")
  ring.members.map(member => keys.count(key => ring.owner(key) == member.node)).sorted()
}

test "the first example's hashes give every node a share" {
  expect shares(with_ten_nodes(Ring<Text, Str>.new(hash_key, hash_point)))[0] >= 50
}

test "a 32-bit key hash gives every node a share" {
  expect shares(with_ten_nodes(Ring<Text, Str>.new(hash_key_32, hash_point_32)))[0] >= 50
}

test "hashes whose ranges differ aren't corrected, but a plan can lead to ones that match" {
  mismatched = with_ten_nodes(Ring<Text, Str>.new(hash_key_32, hash_point))
  expect shares(mismatched).last() == 1_000

  plan = mismatched.plan_to(with_ten_nodes(Ring<Text, Str>.new(hash_key_32, hash_point_32)), 1, 1)
  expect plan.fetches.size == 10
}
