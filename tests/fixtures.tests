// Rings whose points are placed by hand, and short ways to write the answers that they should give.
import hashring { HashRange, Ring }

pub const top = u64.max_value()

// A key is its own hash, so that a test can aim at any position.
pub fn own_hash(key: u64) -> u64 { key }

// "E" collides with "B", the second point of "C" comes before its first, and "F" and "G" are at the
// ring's two ends.
pub table placed(node: Str, number: u32) -> u64 {
  "A" | 0 => 100
  "B" | 0 => 200
  "B" | 1 => 1200
  "C" | 0 => 300
  "C" | 1 => 150
  "D" | 0 => 250
  "E" | 0 => 200
  "F" | 0 => 0
  "G" | 0 => top
  "H" | 0 => 400
  else    => panic("that point has no place")
}

// Returns a ring of the points above, on which each letter that's listed adds 1 to a node's weight.
pub fn placed_ring(letters: Str) -> Ring<Text, u64> {
  var ring = Ring<Text, u64>.new(own_hash, placed, density: 1)
  for letter in letters.chars { ring.set_weight("{letter}", ring.weight("{letter}") + 1) }
  ring
}

// Returns an empty ring that hashes keys like no placed ring, and like no ring with another salt.
pub fn salted_ring(salt: u64) -> Ring<Text, u64> { Ring<Text, u64>.new(salted(_, salt), placed) }

fn salted(key: u64, salt: u64) -> u64 { key ^ salt }

pub fn range(first: u64, last: u64) -> HashRange { HashRange { first, last } }
