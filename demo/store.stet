// A store that keeps its keys on a ring's servers, for the demos. README.md shows this code.
import hashring { Plan, Ring }

// The keys that each server has, by hash. A key's version stands in for its data. It starts at 1,
// and rises with each write.
pub type Store = Map<Text, Map<u64, Int>>

// Gives a server this version of a key, unless it has a newer one.
pub fn put(edit store: Store, server: Str, hash: u64, version: Int) {
  edit versions = store.get_or_insert(server, Map())
  if version > (versions.get(hash) else 0) { versions[hash] = version }
}

pub fn carry_out(edit store: Store, plan: Plan<Text>) {
  for work in plan.fetches {
    for fetch in work.ranges {
      // With no sources, no server had this range. A real store would try each source in turn.
      source = fetch.sources.first() else continue
      fetched = store[source].filter((hash, _) => fetch.covers(hash))
      for hash, version in fetched { put(edit store, work.node, hash, version) }
    }
  }

  // Only now that every fetch has finished is it safe to drop anything.
  for work in plan.drops {
    store[work.node].retain((hash, _) => not work.ranges.any(range => range.covers(hash)))
  }
}

// Copies each key to its replicas, and clears it from a stand-in once they all have it. `down` is
// the servers that still aren't back.
pub fn hand_back<K>(edit store: Store, ring: Ring<Text, K>, copies: Int, down: [Text]) {
  require copies >= 1

  for server in store.keys().filter(each => not down.has(each)) {
    for hash, version in copy store[server] {
      reached = ring.replicas_at(hash, copies).filter(replica => not down.has(replica))
      for replica in reached { put(edit store, replica, hash, version) }

      // In a real store, a copy that failed would have to leave the key here too.
      if reached.size == copies and not reached.has(server) { _ = store[server].swap_remove(hash) }
    }
  }
}
