// Hash functions for Int that can give any hashes at all, so that the proofs cover every ring.

part of hashring

fn listed_key_hash(key: Int, hashes: Map<Int, u64>) -> u64 { hashes.get(key) else 0 }

fn listed_point_hash(node: Int, number: u32, hashes: Map<(Int, u32), u64>) -> u64 {
  hashes.get((node, number)) else 0
}

// Returns an empty ring whose hashes are looked up in tables, and so can be anything at all.
//
// It's here and not in proved.stet because the ring's claims are checked for Int in each of this
// project's programs, and can't be checked in one that has no hash functions for Int.
internal fn ring_with_hashes(
  key_hashes: Map<Int, u64>,
  point_hashes: Map<(Int, u32), u64>,
  density: Density,
) -> Ring<Int, Int> {
  Ring<Int, Int>.new(listed_key_hash(_, key_hashes), listed_point_hash(_, _, point_hashes), density)
}
