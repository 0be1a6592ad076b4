// Places a cache's entries on servers, adds a server, and works out which entries have to move.
import hashring { Ring }
import xxh

fn hash_key(key: Str) -> u64 { xxh.xxh64(key) }
fn hash_point(server: Str, number: u32) -> u64 { xxh.xxh64(server, seed: number) }

fn print_shares(ring: Ring<Text, Str>, keys: [Text]) {
  for server in ring.members {
    held = keys.count(key => ring.owner(key) == server.node)
    Console.print("  {server.node} has weight {server.weight}, and holds {held} entries")
  }
}

fn main() {
  keys = List.filled_by(10_000, n => "user:{n}")

  var ring = Ring<Text, Str>.new(hash_key, hash_point)
  ring.set_weight("amber", 1)
  ring.set_weight("birch", 1)
  ring.set_weight("cedar", 2)
  Console.print("user:42 is kept on {ring.replicas("user:42", 2).join(" and ")}")
  print_shares(ring, keys)

  before = copy ring
  ring.set_weight("delta", 1)
  moves = before.moves_to(ring)
  Console.print("delta joins, and {moves.size} ranges change owner")
  print_shares(ring, keys)

  // Each server would send the entries in its own ranges. Here they're only counted.
  hashes = keys.map(key => ring.hash_of(key))
  var sent = Map<Text, Int>()
  for move in moves {
    route = "{move.from else "nobody"} to {move.to else "nobody"}"
    sent.get_or_insert(route, 0) += hashes.count(hash => move.covers(hash))
  }

  for route in sent.keys().sorted() { Console.print("{sent[route]} entries move from {route}") }
}
