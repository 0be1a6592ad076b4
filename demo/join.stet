// Carries out a join by the plan, in a store that keeps three copies of each key. README.md shows
// `carry_out`.
import hashring { Plan, Ring }
import xxh

const copies = 3

// The hashes of the keys that each server has, which stand in for its data.
type Store = Map<Text, Set<u64>>

fn hash_key(key: Str) -> u64 { xxh.xxh64(key) }
fn hash_point(server: Str, number: u32) -> u64 { xxh.xxh64(server, seed: number) }

fn carry_out(edit store: Store, plan: Plan<Text>) {
  for work in plan.fetches {
    for fetch in work.ranges {
      // With no sources, no server had this range. A real store would try each source in turn.
      source = fetch.sources.first() else continue
      fetched = store[source].filter(hash => fetch.covers(hash))
      store[work.node].add_all(fetched)
    }
  }

  // Only now that every fetch has finished is it safe to drop anything.
  for work in plan.drops {
    store[work.node].retain(hash => not work.ranges.any(range => range.covers(hash)))
  }
}

fn main() {
  var ring = Ring<Text, Str>.new(hash_key, hash_point), store = Store()
  for server in ["amber", "birch", "cedar", "delta"] {
    ring.set_weight(server, 1)
    store[server] = Set()
  }

  keys = List.filled_by(1_000, n => "user:{n}")
  for key in keys {
    for server in ring.replicas(key, copies) { store[server].add(ring.hash_of(key)) }
  }

  before = copy ring
  ring.set_weight("elder", 1)
  store["elder"] = Set()
  carry_out(edit store, before.plan_to(ring, copies, copies))

  for server, hashes in store {
    due = keys.filter(key => ring.replicas(key, copies).has(server)).map(key => ring.hash_of(key))
    verdict = if hashes == Set.of(due) { "just the right ones" } else { "the wrong ones" }
    Console.print("{server} has {hashes.size} keys, which are {verdict}")
  }
}
