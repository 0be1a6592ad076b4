// Carries out a join by the plan, in a store that keeps three copies of each key.
import hashring { Ring }
import xxh
import ./store { Store, carry_out, put }

const copies = 3

fn hash_key(key: Str) -> u64 { xxh.xxh64(key) }
fn hash_point(server: Str, number: u32) -> u64 { xxh.xxh64(server, seed: number) }

fn main() {
  var ring = Ring<Text, Str>.new(hash_key, hash_point), store = Store()
  for server in ["amber", "birch", "cedar", "delta"] {
    ring.set_weight(server, 1)
    store[server] = Map()
  }

  keys = List.filled_by(1_000, n => "user:{n}")
  for key in keys {
    for server in ring.replicas(key, copies) { put(edit store, server, ring.hash_of(key), 1) }
  }

  before = copy ring
  ring.set_weight("elder", 1)
  store["elder"] = Map()
  carry_out(edit store, before.plan_to(ring, copies, copies))

  for server, versions in store {
    hashes = Set.of(versions.keys())
    due = keys.filter(key => ring.replicas(key, copies).has(server)).map(key => ring.hash_of(key))
    verdict = if hashes == Set.of(due) { "just the right ones" } else { "the wrong ones" }
    Console.print("{server} has {hashes.size} keys, which are {verdict}")
  }
}
