// Times each call on rings of several sizes.
import hashring { Member, Ring }
import xxh

const lookups = 1_000_000

fn hash_key(key: Str) -> u64 { xxh.xxh64(key) }
fn hash_point(node: Str, number: u32) -> u64 { xxh.xxh64(node, seed: number) }

// Printing the work's result keeps the compiler from dropping it.
fn time<E>(name: Str, calls: Int, work: fn() -> Int fails E) fails E {
  start = Clock.monotonic()
  outcome = work()
  micros = (Clock.monotonic() - start).float_seconds() * 1e6 / F64(calls)
  Console.print("  {name.pad_end(14)}{micros.to_fixed(3).pad_start(14)} us  ({outcome})")
}

fn main() {
  keys = List.filled_by(lookups, n => "user:{n}")
  for size in [10, 100, 1_000, 10_000, 100_000] {
    Console.print("{size} nodes")
    listed = List.filled_by(size, n => Member<Text> { node: "server-{n}" })
    var ring = Ring<Text, Str>.new(hash_key, hash_point)
    time("set_members", 1, () => {
      ring.set_members(listed)
      ring.members.size
    })

    time("owner", lookups, () => keys.count(key => ring.owner(key) == "server-1"))
    time("3 replicas", lookups, () => keys.sum(key => ring.replicas(key, 3).size))
    down = List.filled_by(5, n => "server-{n}")
    time("3 with 5 down", lookups, () => {
      keys.sum(key => ring.available_replicas(key, 3, down).size)
    })

    time("all replicas", 1, () => ring.replicas("user:1", size).size)

    before = copy ring
    time("set_weight", 1, () => {
      ring.set_weight("newcomer", 1)
      ring.members.size
    })

    time("same weight", lookups, () => {
      for _ in 0..lookups { ring.set_weight("newcomer", 1) }
      ring.members.size
    })

    time("moves_to", 1, () => before.moves_to(ring).size)
    time("held_by", 1, () => ring.held_by("newcomer", 3).size)
    time("changes_to", 1, () => before.changes_to(ring, 3, 3).size)
    time("plan_to", 1, () => before.plan_to(ring, 3, 3).drops.size)
    time("remove", 1, () => Int(ring.remove("newcomer")))
  }
}
