// Takes the store that README.md shows through outages and plans.
import /demo/store { Store, carry_out, put }
import ./model { placed_ring }

fn empty_store() -> Store {
  Map.of("ABCDE".chars.list(), letter => ("{letter}", Map<u64, Int>()))
}

// Returns each server that has the key, in ascending order, and the version that it has.
fn copies_of(store: Store, hash: u64) -> List<(Text, Int)> {
  store.filter_map((server, versions) => (server, try versions.get(hash)))
}

test "what's written to a stand-in gets to its owner" {
  ring = placed_ring("ABC")
  var store = empty_store()
  for server in ring.available_replicas(150, 1, ["B"]) { put(edit store, server, 150, 1) }
  expect copies_of(store, 150) == [("C", 1)]

  carry_out(edit store, ring.plan_to(placed_ring("AB"), 1, 1))
  expect copies_of(store, 150) == [("B", 1)] and store["C"].is_empty()
}
