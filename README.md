# hashring
This package is a consistent hash ring for Stet programs. It shares keys among a changing set of
weighted nodes, and moves few of them when a node joins, leaves or changes weight. Use it to place a
cache's entries on servers, or to divide sites among a crawler's workers. For a store that keeps
several copies of each key, it also plans what each node must fetch and may drop.

## Getting started
Make a project and add the package to it, where DIR is this folder.

```sh
stet new trial tool empty
cd trial
stet add DIR local/hashring
```

Save this as src/main.stet, and run it with `stet run`. It prints the three lines in its comments.

```stet
import local/hashring { Member, Ring }
import xxh

fn hash_key(key: Str) -> u64 { xxh.xxh64(key) }
fn hash_point(server: Str, number: u32) -> u64 { xxh.xxh64(server, seed: number) }

fn main() {
  var ring = Ring<Text, Str>.new(hash_key, hash_point)  // The nodes are Texts, and the keys Strs.
  ring.set_members([Member { node: "amber" }, Member { node: "birch" }])
  ring.set_weight("cedar", 2)
  Console.print(ring.owner("user:42") else "nobody")  // cedar
  Console.print(ring.replicas("user:42", 2).join(", "))  // cedar, birch

  before = copy ring
  ring.remove("cedar")
  for move in before.moves_to(ring) {
    if move.covers(ring.hash_of("user:42")) {
      Console.print("user:42 moves to {move.to else "nobody"}")  // user:42 moves to birch
    }
  }
}
```

**Both hashes must cover the same range.** Here each covers all 64 bits. If they don't, a few nodes
get nearly all the keys, and there's no error, since the ring can't tell a function's range. With a
32-bit key hash and the point hash above, every key comes before the first point, so one node owns
them all. If your key hash has 32 bits, cut the point hash to 32 bits too:

```stet
fn hash_key_32(key: Str) -> u64 { xxh.xxh32(key) }
fn hash_point_32(server: Str, number: u32) -> u64 { xxh.xxh64(server, seed: number) >> 32 }
```

That changes the owners of keys that you've already stored. The key hash stays the same, so you can
move them by a plan from the old ring to the new one.

For a longer example, run `stet run demo/main.stet` in this folder. It counts the entries that move
when a server joins a cache.

## When nodes join or leave
`moves_to` only tells you about owners. If you keep several copies of each key, ask for a plan, as
in `before.plan_to(ring, 3, 3)` for three copies before the change and three after it.

**A plan has two stages: its `fetches`, and then its `drops`.** The nodes of one stage can work at
the same time, but every fetch has to finish before any drop starts, since the node that drops a
range may be another's only live source for it.

**No plan drops a key's last copy,** if each key starts on its replicas. If the old ring keeps any
copies, a plan to an empty ring or to a count of 0 fails with `NoCopyLeft`.

This is how demo/store.stet carries out a plan. To see it do so, run `stet run demo/join.stet`.

```stet
// The keys that each server has, by hash. A key's version stands in for its data. It starts at 1,
// and rises with each write.
pub type Store = Map<Text, Map<u64, Int>>

// Gives a server this version of a key, unless it has a newer one.
pub fn put(edit store: Store, server: Str, hash: u64, version: Int) {
  edit versions = store.get_or_insert(server, Map())
  if version > (versions.get(hash) else 0) { versions[hash] = version }
}

pub fn carry_out(edit store: Store, plan: Plan<Text>) {
  for work in plan.fetches {
    for fetch in work.ranges {
      // With no sources, no server had this range. A real store would try each source in turn.
      source = fetch.sources.first() else continue
      fetched = store[source].filter((hash, _) => fetch.covers(hash))
      for hash, version in fetched { put(edit store, work.node, hash, version) }
    }
  }

  // Only now that every fetch has finished is it safe to drop anything.
  for work in plan.drops {
    store[work.node].retain((hash, _) => not work.ranges.any(range => range.covers(hash)))
  }
}
```

## When a node is down
If a node is only down for a while, leave the ring as it is, and name that node in the lookup. In
the first example, user:42 is kept on cedar and birch. While cedar is down,
`ring.available_replicas("user:42", 2, ["cedar"])` gives birch and amber, so amber stands in for it.

**A stand-in doesn't have the key's data until you copy it there.** The replicas that are up come
first and the stand-ins after them, so if every replica is down, no node in the answer has the data.
A node is a stand-in if it isn't in `replicas` for the count that you store.

**A node that returns lacks what was written while it was down, and a plan assumes that each key is
on its replicas.** No plan moves a key back from a stand-in, so the stand-in could leave with the
only copy. Hand those keys back when the node returns, and always before you carry out a plan. Use
the ring that they were written by, and not the one that you're changing to.

The package has no call for that, so this is how demo/store.stet does it. To see an outage, the
handing back and then a plan, run `stet run demo/outage.stet`.

```stet
// Copies each key to its replicas, and clears it from a stand-in once they all have it. `down` is
// the servers that still aren't back.
pub fn hand_back<K>(edit store: Store, ring: Ring<Text, K>, copies: Int, down: [Text]) {
  require copies >= 1

  for server in store.keys().filter(each => not down.has(each)) {
    for hash, version in copy store[server] {
      reached = ring.replicas_at(hash, copies).filter(replica => not down.has(replica))
      for replica in reached { put(edit store, replica, hash, version) }

      // In a real store, a copy that failed would have to leave the key here too.
      if reached.size == copies and not reached.has(server) { _ = store[server].swap_remove(hash) }
    }
  }
}
```

- **Clear a key from a stand-in only once it's copied,** to every replica. If one is still down, the
  key stays where it is, so hand back again when that node returns.
- **If a node won't come back,** remove it by a plan that changes nothing else, in which no other
  node drops anything. Then hand back on the new ring, before any other plan.
- **Go through every server,** since a write has no stand-in when too few nodes are up.
- **Keep the newer version,** since the node that returns may have an old one. If you delete a key
  while a node is down, write that as a new version too, or the key will come back.

## Calls
| Call | What it does |
|-|-|
| `Ring<Node, K>.new(hash_key, hash_point, density = 160)` | Makes an empty ring. A node gets `weight * density` points, which are numbered from 0. |
| `set_weight(node, weight)` | Adds a node or changes its weight. A weight of 0 removes it. If the weight is unchanged, it does nothing. |
| `remove(node)` | Removes a node, and returns whether it was there. |
| `set_members(list)` | Replaces all the nodes at once, which is the fast way to build a large ring. It fails with `RepeatedNode` if a node is listed twice, even if the list also asks for too many points. |
| `weight(node)`, `members` | A node's weight, or 0 if it's absent, and all the nodes in ascending order. |
| `owner(key)` | The node with the first point at or after the key's hash, or none if the ring is empty. |
| `replicas(key, count)` | The owner and then the next distinct nodes. It has all the nodes if there are fewer than `count`. |
| `available_replicas(key, count, down)` | The replicas that aren't down, and then the next nodes that are up, as stand-ins for the rest. It's shorter if too few are up. `down` may be in any order, repeat a node, or name one that isn't on the ring. |
| `hash_of(key)`, `owner_at(hash)`, `replicas_at(hash, count)`, `available_replicas_at(hash, count, down)` | A key's hash, and the same lookups by hash. |
| `moves_to(other)` | The ranges whose owner is different on the other ring. It fails with `DifferentKeyHash` unless both rings were given the same `hash_key`, with the same stored arguments. |
| `held_by(node, count)` | The ranges whose replica list has the node. There are none if it isn't on the ring. |
| `changes_to(other, count, other_count)` | The ranges whose replica list is different on the other ring, if only in order. Each ring has its own count. It fails as `moves_to` does. |
| `plan_to(other, count, other_count)` | A `Plan` of what each node fetches, and then of what each drops. It fails as `moves_to` does, or else with `NoCopyLeft` if the old replica lists have nodes and the new ones don't. |

**Nodes** can be of any ordered type that holds no float, such as Text, Int or a record that says
`is Ordered`. When points collide, the least node comes first.

**Hash functions** are named functions, and may store arguments, as in `keyed_hash(_, secret)`.
Programs that have to agree on owners need the same functions and density, but rings that differ in
density or `hash_point` can be compared.

**A key's hash mustn't depend on what `==` ignores in its stored arguments,** such as the order of a
Map or a Set, or the sign of a float's zero. If it does, `moves_to`, `changes_to` and `plan_to`
leave out keys that move, with no error. Store items in a List if their order matters. A ring whose
key hash stores a NaN can't be compared at all, even with its own copy.

**Every range** has `first`, `last` and `covers(hash)`. It includes both ends and never wraps, so a
stretch that crosses the top of the ring is two ranges. A list of them ascends without overlapping,
and those that touch are joined unless their owners or lists differ. A `HashRange` has nothing more.
A `Move` also has the old and new owners, `from` and `to`, each of which is none if its ring is
empty. A `ReplicaChange` has the old and new lists under those names.

**A `Plan`'s two stages** are lists of `Work`, in ascending order of node. A `Work` has its `node`
and its `ranges`, which are `Fetch`es in the first stage and `HashRange`s in the second. A node
fetches a range where it's in the new list and not the old, and drops one where it's in the old list
and not the new, so a change of order alone makes no work. A `Fetch` has `sources`, which are all
the nodes of the old list, and so may be empty. Those that have left the ring come last, since they
may be dead, and each group keeps its old order.

## Speed and limits
Finding an owner is a binary search. A change passes over all the points, though it hashes only the
new ones, and so does a comparison. These rough times are for nodes whose weight is 1, with three
replicas and one node joining. To measure your own, run `stet build bench/main.stet && tmp/main`.

| Nodes | `owner` | `replicas` | `set_weight` | `moves_to` | `held_by` | `changes_to` | `plan_to` |
|-:|-:|-:|-:|-:|-:|-:|-:|
| 100 | 50 ns | 110 ns | 0.4 ms | 0.1 ms | 0.1 ms | 0.2 ms | 0.5 ms |
| 10,000 | 350 ns | 660 ns | 27 ms | 16 ms | 7 ms | 23 ms | 23 ms |

- **Build a large ring with `set_members`.** It takes about 0.1 s for 10,000 nodes, where adding
  them one at a time takes over two minutes. Setting an unchanged weight takes about as long as
  reading it, so a health check can set every weight on each round. If `set_members` changes no
  weight, it only has to sort your list.
- **Comparisons slow down on very large rings.** Up to about 10,000 nodes, they and `held_by` take
  time roughly in proportion to the points, however uneven the weights are. At 100,000 nodes, a
  comparison's time grows faster than the points do, and one takes about a second.
- **Those times are for a few replicas.** They grow with the count, and for a plan with its square.
  If every node holds every key, `held_by` takes 7 s on 10,000 nodes, and a plan takes 9 s and
  1.1 GB on 300 nodes, or 80 s and 4.4 GB on 600. A large answer costs more too, so planning a third
  copy on 10,000 nodes, which changes all 1.6 million lists, takes about 2 s and 700 MB.
- **A lookup is slow if it needs a node whose weight is tiny,** since it may walk most of a lap.
  With weights of 65,536 and 1, finding the heavy node's stand-in takes 0.5 ms. Each node that's
  down also adds a search, so a lookup on 10,000 nodes takes about 1 µs with five of them down, and
  0.5 ms with a third of them down.
- **Keep weights small,** such as 1, 2 and 4. Each point takes 16 bytes, and a change needs about
  three times that while it runs, so a join with a weight of 1,000,000 takes about 5 GB. A change
  fails with `TooManyPoints` only past 2^32 - 1 points in all, which take 64 GiB. Memory may run out
  first, so a weight that comes from outside needs a limit of your own.
- **Shares are approximate.** A node with p points is typically off by about 1/√p of its share,
  which is 8% at 160 points.

## What's proved
The rules below are proved for any hashes, even ones that collide, on four kinds of ring. One has
Int nodes and Int keys. The other three have Str keys, and their nodes are Texts, records of a host
and a port, or records that hold a list and an array.

**Lookups**
- A key's owner is the node with the next point around the ring, and only an empty ring has no
  owner.
- A replica list starts with the owner, has the next distinct nodes in order, and is short only if
  the ring has too few.
- `available_replicas` gives the next distinct nodes that aren't down, in order, and is short only
  if too few are up. It includes each of the key's replicas that's up, and if they all are, it's the
  replica list. Order, repeats and unknown nodes in `down` make no difference.
- `held_by` covers exactly the hashes whose replica list has the node.

**Changing the nodes**
- `set_weight`, `remove` and `set_members` set just the weights that you ask for. They fail only for
  a repeated node or too many points, and then leave the ring as it was. The error is `RepeatedNode`
  just when a node repeats.
- Setting the weight that a node already has, or 0 for one that's absent, succeeds and leaves the
  ring just as it was.
- Adding a node or raising its weight moves keys only onto it. Lowering its weight moves only keys
  that it held, and removing it moves exactly those.
- Two rings with the same hash functions, density and weights give the same owners and replicas,
  however they were built.

**Comparing two rings**
- `moves_to` covers exactly the hashes whose owner differs, and names both owners.
- `changes_to` covers exactly the hashes whose replica list differs, and names both lists.
- Each stage of a plan lists just the nodes that have work in it, in order, with exactly the fetches
  and sources, or the drops, that are described under Calls. If each node starts with the ranges
  that it holds on the old ring, and the stages are carried out in order, every source still has the
  range when it's fetched, and each node ends with those that it holds on the new ring. No node
  fetches a range that it has.
- No plan drops the last copy of a key that starts on its replicas. Some node keeps it, or fetches
  it from one that had it.
- With the same count, hash functions and density, when one node joins or gains weight, no other
  fetches anything. When one leaves or loses weight, no other drops anything.
- A comparison fails with `DifferentKeyHash` just when the rings' `hash_key` functions aren't `==`.
  The only other refusal is `NoCopyLeft`, which a plan gives just when the old replica lists have
  nodes and the new ones don't.

Those rules are about hashes. **They hold for your keys only if each key has the same hash on both
rings.** The refusal doesn't quite guarantee that, since `==` ignores some differences in stored
arguments, as the warning under Calls says.

**Every call**
- Each list of ranges ascends without overlapping, and its ranges are joined wherever they can be.
- No call panics or runs forever, given hash functions that don't, and enough memory. But passing a
  negative weight or count, or a density below 1, panics in your own code.

**How much work a call does.** These proofs count only the steps that they name. They leave out all
other work, such as finding the down nodes, sorting points, and copying or comparing replica lists,
so they don't prove how long a call takes.
- The search for an owner takes at most 1 + log2(n) steps, on a ring that stores n points.
- `replicas` and `available_replicas` each take one such search, and a walk of at most one lap. The
  walk stops as soon as it has enough nodes, or all that it could list.
- `held_by`, `changes_to` and `plan_to` each walk at most twice as many points as the rings have.
- Changing the nodes hashes no point that the ring already has, and only rebuilds the points if some
  weight changes.

## What's only tested
How long a call really takes is only tested. The tests check that lookups and unchanged weights stay
quick as a ring grows to 1.6 million points, with or without nodes down, and that planning stays
quick when weights are very uneven. The other times above are only measured.

A program under `must not panic` can make every call, if its hash functions can't panic. Stet then
proves the package's guards afresh for that program's types, which can take a minute, and nothing
guarantees that it finds that proof for every type. The tests try it with Int nodes, and a slower
run adds texts, records, arrays and lists. The package hasn't been tried in a web page or from
another language.

Answers for tuples as nodes and records as keys are only compared with a slow model. It's also only
tested that shares follow weights and improve with density, that no point is stored twice, that the
changes for one replica are the same ranges as the moves, that the available replicas are what the
ring would give with the down nodes removed, and that the errors are worded as intended.

The examples on this page aren't proved. Their store is run through drawn outages, writes and plans,
after which each key's latest version has to be on just its replicas. With either pair of hashes,
each of ten nodes has to own at least 50 of 1,000 keys.

Nothing checks that your store finishes its fetches before it drops, that it copies data to a
stand-in and hands it back, that your hash functions spread their results well and over the same
range, or that a key's hash depends only on what `==` can see of its stored arguments.

To check a change to the package, run `stet prove --thorough`, `stet test --thorough --scripts` and
`slow/importer.sh` in this folder.
