// Writes to stand-ins while a server is down, hands those keys back when it returns, and only then
// lets another server leave by the plan.
import hashring { Member, Ring }
import xxh
import ./store { Store, carry_out, hand_back, put }

const copies = 1

fn hash_key(key: Str) -> u64 { xxh.xxh64(key) }
fn hash_point(server: Str, number: u32) -> u64 { xxh.xxh64(server, seed: number) }

fn report(when: Str, store: Store, ring: Ring<Text, Str>, keys: [Text]) {
  placed = keys.count(key => {
    ring.replicas(key, copies).all(server => store[server].has(ring.hash_of(key)))
  })

  Console.print("{when}, {placed} keys are on their replicas, and cedar has {store["cedar"].size}")
}

fn main() {
  servers: List<Text> = ["amber", "birch", "cedar", "delta"]
  var ring = Ring<Text, Str>.new(hash_key, hash_point), store = Store()
  ring.set_members(servers.map(node => Member { node }))
  for server in servers { store[server] = Map() }

  keys = List.filled_by(1_000, n => "user:{n}")
  for key in keys {
    for server in ring.available_replicas(key, copies, ["birch"]) {
      put(edit store, server, ring.hash_of(key), 1)
    }
  }

  report("When birch returns", store, ring, keys)
  hand_back(edit store, ring, copies, down: [])
  report("After handing back", store, ring, keys)

  before = copy ring
  ring.remove("cedar")
  carry_out(edit store, before.plan_to(ring, copies, copies))
  report("After cedar leaves", store, ring, keys)
}
