#!/bin/sh
# Adds the package to a new project, as a user would, and proves a program there that makes every
# call under `must not panic`. An importer proves the package's guards for its own types, so the
# package's own proofs don't show that this works.
#
# The nodes are Ints. With --all-types, which slow/importer.sh passes, it tries four more types.
set -eu

package=$PWD
folder=$(mktemp -d)
trap 'rm -rf "$folder"' EXIT

cd "$folder"
stet new user tool empty
cd user
stet add "$package" local/hashring

cat > src/main.stet <<'END'
must not panic

import local/hashring { Member, Ring }
import xxh

fn hash_key(key: Str) -> u64 { xxh.xxh64(key) }
fn hash_int(node: Int, number: u32) -> u64 { xxh.xxh64("{node}", seed: number) }

// The key and the weight come from outside, so that the proof can't lean on their values.
fn make_every_call<Node: Ordered + Key + Copy + Owned>(
  take empty: Ring<Node, Str>,
  a: Node,
  b: Node,
  key: Str,
  weight: hashring.Weight,
) {
  var ring = empty
  ring.set_members([Member { node: a, weight }])
  ring.set_weight(b, weight)
  before = copy ring
  ring.remove(a)

  hash = ring.hash_of(key)
  moved = before.moves_to(ring).any(move => move.covers(hash))
  Console.print("{ring.weight(b)} {ring.owner(key) == b} {moved == (before.owner_at(hash) == a)}")
  Console.print("{before.replicas(key, weight).size} {ring.replicas_at(hash, weight).size}")

  held = before.held_by(a, weight).any(range => range.covers(hash))
  changed = before.changes_to(ring, weight, weight).any(change => change.covers(hash))
  plan = ring.plan_to(before, weight, weight)
  fetched = plan.fetches.any(work => work.node == a and work.ranges.any(each => each.covers(hash)))
  Console.print("{held} {changed} {fetched}")

  up = before.available_replicas(key, weight, [a])
  Console.print("{up == [b]} {ring.available_replicas_at(hash, weight, [a, b]).size}")
}

fn main() {
  [key, word] = Env.args() else return
  weight = hashring.Weight.of(word.to_int() else return) else return
  make_every_call(Ring<Int, Str>.new(hash_key, hash_int), 1, 2, key, weight)
  try_other_types(key, weight)
}

END

each="3 true true,2 1,true true true,true 0,"
if [ "${1-}" = --all-types ]; then
  expected=$each$each$each$each$each
  cat >> src/main.stet <<'END'
data Server is Ordered { host: Text, port: u16 }

fn hash_name(name: Str, number: u32) -> u64 { xxh.xxh64(name, seed: number) }

fn hash_server(server: Server, number: u32) -> u64 {
  xxh.xxh64(server.host, seed: (u64(server.port) << 32) + u64(number))
}

fn hash_address(address: [u8; 4], number: u32) -> u64 { xxh.xxh64(address, seed: number) }
fn hash_path(path: [Text], number: u32) -> u64 { xxh.xxh64(path.join("/"), seed: number) }

fn try_other_types(key: Str, weight: hashring.Weight) {
  make_every_call(Ring<Text, Str>.new(hash_key, hash_name), "amber", "birch", key, weight)

  (a, b) = (Server { host: "amber", port: 80 }, Server { host: "amber", port: 81 })
  make_every_call(Ring<Server, Str>.new(hash_key, hash_server), a, b, key, weight)

  // Arrays and lists are ordered item by item, which is harder for the prover to follow.
  by_address = Ring<[u8; 4], Str>.new(hash_key, hash_address)
  make_every_call(by_address, [10, 0, 0, 1], [10, 0, 0, 2], key, weight)

  by_path = Ring<List<Text>, Str>.new(hash_key, hash_path)
  make_every_call(by_path, ["west", "amber"], ["west", "birch"], key, weight)
}
END
else
  expected=$each
  echo 'fn try_other_types(_key: Str, _weight: hashring.Weight) {}' >> src/main.stet
fi

stet prove --thorough
test "$(stet run -- user:42 3 | tr '\n' ,)" = "$expected"
