// Takes the store that README.md shows through outages and plans.
import hashring { Ring }
import /demo/store { Store, carry_out, put }
import ./model { Layout, Node, SmallWeight, own_hash, placed_ring, point_hash }

const servers: List<Text> = ["A", "B", "C", "D", "E"]

fn empty_store() -> Store { Map.of(servers, server => (server, Map<u64, Int>())) }

// Returns each server that has the key, in ascending order, and the version that it has.
fn copies_of(store: Store, hash: u64) -> List<(Text, Int)> {
  store.filter_map((server, versions) => (server, try versions.get(hash)))
}

test "what's written to a stand-in gets to its owner" {
  ring = placed_ring("ABC")
  var store = empty_store()
  for server in ring.available_replicas(150, 1, ["B"]) { put(edit store, server, 150, 1) }
  expect copies_of(store, 150) == [("C", 1)]

  carry_out(edit store, ring.plan_to(placed_ring("AB"), 1, 1))
  expect copies_of(store, 150) == [("B", 1)] and store["C"].is_empty()
}

type Copies = Int where 1 <= it <= 4

// A write is of the key that's on a node's first point. An outage replaces the one before it.
type Event = write(Node) | outage(List<Node>)

fn server_hash(server: Str, number: u32, layout: Layout) -> u64 {
  point_hash(Int(server[0] - 'A'), number, layout)
}

fn ring_of(layout: Layout, weights: [SmallWeight; 5]) -> Ring<Text, u64> {
  var ring = Ring<Text, u64>.new(own_hash, server_hash(_, _, layout), layout.density)
  for at, weight in weights { ring.set_weight(servers[at], weight) }
  ring
}

fn expect_just_on_replicas(
  store: Store,
  latest: Map<u64, Int>,
  ring: Ring<Text, u64>,
  copies: Copies,
) {
  for hash, version in latest {
    expect copies_of(store, hash)
      == ring.replicas(hash, copies).sorted().map(server => (server, version))
  }
}

test "after any outages and a plan, each key's latest write is on just its replicas" (
  layout: Layout,
  weights: [SmallWeight; 5],
  new_weights: [SmallWeight; 5],
  copies: Copies,
  events: List<Event>,
) {
  (before, after) = (ring_of(layout, weights), ring_of(layout, new_weights))
  var store = empty_store(), latest = Map<u64, Int>(), down = List<Text>()
  for at, event in events {
    match event {
      :write(key) => {
        hash = point_hash(key, 0, layout)
        for server in before.available_replicas(hash, copies, down) {
          put(edit store, server, hash, at + 1)
          latest[hash] = at + 1
        }
      }
      :outage(nodes) => down = nodes.map(node => servers[node])
    }
  }

  // Every server is now back.
  expect_just_on_replicas(store, latest, before, copies)

  if not after.members.is_empty() {
    carry_out(edit store, before.plan_to(after, copies, copies))
    expect_just_on_replicas(store, latest, after, copies)
  }
}
