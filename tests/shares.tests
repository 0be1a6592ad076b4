import hashring { Member, Ring }
import xxh

fn hash_key(key: Str) -> u64 { xxh.xxh64(key) }
fn hash_point(node: Str, number: u32) -> u64 { xxh.xxh64(node, seed: number) }

// Returns how far a node's share of the hashes is from what its weight asks for, as a fraction of
// that, on average over 30 nodes whose weights are 1, 2 and 3.
fn mean_error(density: hashring.Density) -> F64 {
  empty = Ring<Text, Str>.new(hash_key, hash_point, density)
  var ring = copy empty
  ring.set_members(List.filled_by(30, n => Member<Text> { node: "node-{n}", weight: n % 3 + 1 }))

  var hashes = Map<Text, F64>()
  for move in empty.moves_to(ring) {
    owner = move.to else panic("the ring has nodes")
    hashes.get_or_insert(owner, 0.0) += F64(move.last - move.first) + 1.0
  }

  var total = 0.0
  for member in ring.members {
    fair = F64(u64.max_value()) * F64(member.weight) / 60.0
    total += (hashes[member.node] / fair - 1.0).abs()
  }

  total / 30.0
}

// Evenly spread hashes give a mean error of about 0.6 divided by the square root of the density.
test "shares follow weights, and more closely with more points" {
  expect 0.1 < mean_error(10) < 0.25
  expect mean_error(hashring.default_density) < 0.06
  expect mean_error(2_000) < 0.02
}
