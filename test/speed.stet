// Checks that a lookup, or a change that changes nothing, is nearly as quick on a ring of 1.6
// million points as on one of 1,600.
//
// A binary search takes two or three times as long on the large ring, and a pass over all the
// points or the nodes takes hundreds of times as long. The limit lies far from both, and it's a
// ratio, so that it suits any machine.
import hashring { Density, Member, Ring, Weight }
import splitmix

const most_slowdown = 20.0

// The same few keys are looked up again and again, which keeps cache misses out of the times.
const key_count = 64

type TestRing = Ring<Int, u64>

fn hash_key(key: u64) -> u64 { splitmix.mix(key) }

fn hash_point(node: Int, number: u32) -> u64 {
  splitmix.mix(hash_key(u64.wrap(node)) +% u64(number))
}

fn ring_of(nodes: Size, density: Density) -> TestRing {
  var ring = TestRing.new(hash_key, hash_point, density)
  ring.set_members(List.filled_by(nodes, node => Member<Int> { node }))
  ring
}

// Nodes 0 and 1 have this weight, and node 2 has a weight of 1.
fn with_light_node(weight: Weight) -> TestRing {
  var ring = ring_of(3, 1)
  for node in [0, 1] { ring.set_weight(node, weight) }
  ring
}

// Returns how many calls finish in a second, judging by one millisecond.
fn rate(edit ring: TestRing, call: fn(edit TestRing, u64) -> Bool) -> F64 {
  start = Clock.monotonic()
  var done: u64 = 0
  while Clock.monotonic() - start < 1ms {
    for _ in 0..key_count {
      // Testing the answer keeps the compiler from dropping the call.
      if not call(edit ring, done % key_count) { panic("a call gave a wrong answer") }
      done += 1
    }
  }

  F64(done) / (Clock.monotonic() - start).float_seconds()
}

// Other work on the machine can only slow a round down, so each ring's best round counts.
fn compare(name: Str, small: TestRing, large: TestRing, call: fn(edit TestRing, u64) -> Bool) {
  var small_ring = copy small, large_ring = copy large
  var small_rate = 0.0, large_rate = 0.0
  for _ in 0..20 {
    small_rate = max(small_rate, rate(edit small_ring, call))
    large_rate = max(large_rate, rate(edit large_ring, call))
  }

  slowdown = small_rate / large_rate
  Console.print("{name}: {slowdown.to_fixed(1)} times as long on the large ring")
  if not (slowdown <= most_slowdown) { panic("a call slows down too much as the ring grows") }
}

fn main() {
  (few, many) = (ring_of(10, 160), ring_of(10_000, 160))
  compare("the owner", few, many, (ring, key) => (ring.owner(key) else -1) >= 0)
  compare("3 replicas", few, many, (ring, key) => ring.replicas(key, 3).size == 3)
  compare("3 replicas with 5 down", few, many, (ring, key) => {
    ring.available_replicas(key, 3, [8, 1, 5, 2, 7]).size == 3
  })

  // A walk also has to stop once it has every node, even if it was asked for more.
  (sparse, dense) = (ring_of(4, 400), ring_of(4, 400_000))
  for count in [0, 1, 4, 5] {
    compare("{count} replicas of 4", sparse, dense, (ring, key) => {
      ring.replicas(key, count).size == min(count, 4)
    })
  }

  // Or once it has every node that's up, however the others were named.
  compare("4 replicas with 1 of 4 down", sparse, dense, (ring, key) => {
    ring.available_replicas(key, 4, [2, 9, 2]).size == 3
  })

  compare("1 replica with all 4 down", sparse, dense, (ring, key) => {
    ring.available_replicas(key, 1, [0, 1, 2, 3]).is_empty()
  })

  // It mustn't walk on to a light node that it doesn't need, whether that one is up or down.
  (even, uneven) = (with_light_node(1), with_light_node(100_000))
  for down in [0, 2] {
    compare("1 replica with node {down} of 3 down", even, uneven, (ring, key) => {
      ring.available_replicas(key, 1, [down, 9]).size == 1
    })
  }

  // A change that changes nothing has no need of the points, and one to a single node has no need
  // of the other nodes either.
  compare("an unchanged weight", few, many, (ring, key) => {
    ring.set_weight(Int(key % 10), 1) catch _ { return false }
    true
  })

  compare("0 for an absent node", few, many, (ring, _) => {
    ring.set_weight(-1, 0) catch _ { return false }
    not ring.remove(-1)
  })

  same_members = sparse.members.reversed()
  compare("unchanged members", sparse, dense, (ring, _) => {
    ring.set_members(same_members) catch _ { return false }
    true
  })
}
