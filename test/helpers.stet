// What the scripts in this folder share. It has no main, so it isn't run as one.
import hashring { Member, Ring }
import xxh

pub fn check(holds: Bool, rule: Str) {
  if not holds { panic("expected that {rule}") }
}

// Returns a ring of these members, with the hashes of README.md's first example.
pub fn ring_of(listed: [Member<Text>]) -> Ring<Text, Str> {
  var ring = Ring<Text, Str>.new(hash_key, hash_point)
  ring.set_members(listed)
  ring
}

// Returns "server-0", "server-1" and so on, each with a weight of 1.
pub fn servers(count: Size) -> List<Member<Text>> {
  List.filled_by(count, n => Member<Text> { node: "server-{n}" })
}

fn hash_key(key: Str) -> u64 { xxh.xxh64(key) }
fn hash_point(node: Str, number: u32) -> u64 { xxh.xxh64(node, seed: number) }
