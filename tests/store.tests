// Takes the store that README.md shows through outages and plans.
import hashring { Ring }
import /demo/store { Store, carry_out, hand_back, put }
import ./fixtures { own_hash, placed_ring }
import ./model { Layout, Node, SmallWeight, point_hash }

const servers: List<Text> = ["A", "B", "C", "D", "E"]

fn empty_store() -> Store { Map.of(servers, server => (server, Map<u64, Int>())) }

// Returns each server that has the key, and the version that it has.
fn copies_of(store: Store, hash: u64) -> List<(Text, Int)> {
  store.filter_map((server, versions) => (server, try versions.get(hash)))
}

test "a server that's new to the store can be given a key" {
  var store = empty_store()
  put(edit store, "", 150, 1)
  expect copies_of(store, 150) == [("", 1)]
}

test "what's written to a stand-in gets to its owner" {
  ring = placed_ring("ABC")
  var store = empty_store()
  for server in ring.available_replicas(150, 1, ["B"]) { put(edit store, server, 150, 1) }
  expect copies_of(store, 150) == [("C", 1)]

  hand_back(edit store, ring, 1, down: [])
  expect copies_of(store, 150) == [("B", 1)]

  carry_out(edit store, ring.plan_to(placed_ring("AB"), 1, 1))
  expect copies_of(store, 150) == [("B", 1)] and store["C"].is_empty()
}

test "a stand-in keeps a key until every replica has it" {
  ring = placed_ring("ABCD")
  var store = empty_store()
  for server in ring.available_replicas(150, 2, ["B", "D"]) { put(edit store, server, 150, 1) }
  hand_back(edit store, ring, 2, down: ["D"])
  expect copies_of(store, 150) == [("A", 1), ("B", 1), ("C", 1)]

  hand_back(edit store, placed_ring(""), 2, down: [])
  expect copies_of(store, 150) == [("A", 1), ("B", 1), ("C", 1)]

  hand_back(edit store, ring, 2, down: [])
  expect copies_of(store, 150) == [("B", 1), ("D", 1)]
}

test "a server that had no stand-in still gets the write that it missed" {
  ring = placed_ring("AB")
  var store = empty_store()
  for server in ring.replicas(150, 2) { put(edit store, server, 150, 1) }
  for server in ring.available_replicas(150, 2, ["B"]) { put(edit store, server, 150, 2) }
  hand_back(edit store, ring, 2, down: [])
  expect copies_of(store, 150) == [("A", 2), ("B", 2)]
}

test "a key whose owner never returns is handed back once that node has left" {
  (before, after) = (placed_ring("ABC"), placed_ring("AC"))
  var store = empty_store()
  for server in before.available_replicas(150, 1, ["B", "C"]) { put(edit store, server, 150, 1) }
  hand_back(edit store, before, 1, down: ["B"])
  carry_out(edit store, before.plan_to(after, 1, 1))
  expect copies_of(store, 150) == [("A", 1)]

  hand_back(edit store, after, 1, down: [])
  expect copies_of(store, 150) == [("C", 1)]
}

type Copies = Int where 1 <= it <= 4

// A write is of the key that's on a node's first point. An outage replaces the one before it.
type Event = write(Node) | outage(List<Node>) | hand_back

fn server_hash(server: Str, number: u32, layout: Layout) -> u64 {
  point_hash(Int(server[0] - 'A'), number, layout)
}

fn ring_of(layout: Layout, weights: [SmallWeight; 5]) -> Ring<Text, u64> {
  var ring = Ring<Text, u64>.new(own_hash, server_hash(_, _, layout), layout.density)
  for at, weight in weights { ring.set_weight(servers[at], weight) }
  ring
}

fn expect_just_on_replicas(
  store: Store,
  latest: Map<u64, Int>,
  ring: Ring<Text, u64>,
  copies: Copies,
) {
  for hash, version in latest {
    expect copies_of(store, hash)
      == ring.replicas(hash, copies).sorted().map(server => (server, version))
  }
}

test "after any outages and a plan, each key's latest write is on just its replicas" (
  layout: Layout,
  weights: [SmallWeight; 5],
  new_weights: [SmallWeight; 5],
  copies: Copies,
  events: List<Event>,
) {
  (before, after) = (ring_of(layout, weights), ring_of(layout, new_weights))
  var store = empty_store(), latest = Map<u64, Int>(), down = List<Text>()
  for at, event in events {
    match event {
      :write(key) => {
        hash = point_hash(key, 0, layout)
        for server in before.available_replicas(hash, copies, down) {
          put(edit store, server, hash, at + 1)
          latest[hash] = at + 1
        }
      }
      :outage(nodes) => down = nodes.map(node => servers[node])
      :hand_back => hand_back(edit store, before, copies, down)
    }
  }

  hand_back(edit store, before, copies, down: [])
  expect_just_on_replicas(store, latest, before, copies)

  if not after.members.is_empty() {
    carry_out(edit store, before.plan_to(after, copies, copies))
    expect_just_on_replicas(store, latest, after, copies)
  }
}
