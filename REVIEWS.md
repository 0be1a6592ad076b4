# Reviews

## 2027-01-06, at d9d958d
**No bug found.** This review looked where the one below didn't.

### What I tried
All of it was run from separate programs that import the package.
- **One store through 1,994 plans in a row,** by README.md's `carry_out`. Each plan drew new nodes,
  weights, count, density and point hash. After each, every node had just the keys that it should.
- **A long-lived ring,** with 20,000 rounds of joins, exits and refused changes. It ended with the
  same replica lists as a fresh ring, and took no more memory than after 200 rounds.
- **Speed with many ties:** 10,000 nodes whose points are all on one hash, rise or fall with their
  number, or ignore it. I also tried names of 250 bytes, and a million nodes with a point each. No
  change or comparison took over a second, and neither did 100,000 lookups with a node down.
- **Shares with README.md's hashes,** for names that are nearly alike: numbers, addresses, ports,
  and prefixes of each other. They're typically off by 8%, as it says.
- **Equal nodes that are written differently,** such as one time in two zones, or 1.0 and 1.00 as
  Decimals. They count as one node. Uuids and the extremes of i128 work too.
- **Lookups on several cores** agree with those on one, and changing a Frozen ring leaves its
  copies alone.
- **Misuse.** The compiler refuses six ways of changing a ring other than by its calls. Densities of
  2^32 and the largest Int fail with `TooManyPoints`. A negative weight panics in the caller, and a
  key hash that stores a NaN can't be compared, as README.md says.
- **Shipping.** `stet release` passes in the package and in an importer, and so does the importer's
  `stet prove deps`.

I didn't try it in a page or from another language.

### For the owner to decide
These come on top of the five below. I don't count them as bugs, since no call breaks its word.
1. **What's written to a stand-in stays there, and no plan moves it back.** On four nodes with one
   copy, I stored 1,000 keys by `available_replicas_at` while one node was down. Once it was back,
   228 weren't on their owner. Then a node joined and a stand-in left, each by the plan. The one
   that left still had the only copy of 70 keys, which switching it off would lose. README.md warns
   that a stand-in lacks the key's data, but not that the node that returns lacks what was written
   meanwhile. Should it say to copy that back before carrying out a plan?
2. **Adding 10,000 nodes one at a time takes 163 s,** where `set_members` takes 0.16 s. README.md
   points to `set_members`, but both demos build their rings by `set_weight`. Setting the weight that
   a node already has also takes 25 ms at that size, so a loop that refreshes each server's weight
   would take minutes even if none had changed. Does that use matter?
3. **`held_by` is slow if every node holds every key,** as the plan is (4, below). With 10,000 nodes
   and a count of 10,000, it takes 7 s to give the one range from 0 to the top.

## 2027-01-06, at 148196e
**No bug found.**

### What I tried
All of it was run from separate programs that import the package.
- **Every lookup, change and comparison, against a model of my own.** It took 9,600 random changes,
  on rings of up to 43 nodes, and none of the 165,913 answers differed. The points were spread out,
  crowded together, at both ends of the ring or all on one hash. Counts and weights ran from 0 to
  the largest Int. The lists of down nodes were empty or long, with repeats and unknown nodes, and
  the rings that were compared could differ in density and in how they hash points.
- **Odd use:** passing a ring its own members or its own owner, and names that are empty, hold a
  NUL, differ only in case or in how an accent is written, or are 100,000 bytes long. Rings whose
  key hashes differ in function, in secret or in the position of an argument are refused.
- **README.md's examples** print what it says. Its figures for memory and shares are about right.
- **Size:** 10,000 nodes with from 5 to all of them down, and a join on 100,000 nodes. The ticket's
  case 7 takes 0.24 s. With a third of 10,000 nodes down, a lookup takes 0.5 ms.
- **`must not panic`** was proved in each of 20 importers, each with its own type of node, such as
  tuples, arrays, nested lists and records, Box, Frozen, and refined and distinct types.

### For the owner to decide
README.md names each of these gaps, so I don't count them as bugs. I tried each, and it could hurt.
1. **Hashes with different ranges put every key on one node, with no error.** With a 32-bit key hash
   and README.md's 64-bit point hash, one of 10 nodes owned all of 1,000 keys. Is one sentence in
   README.md warning enough?
2. **A plan can lose every copy.** Planning to an empty ring, or to a count of 0, has every node drop
   everything and none fetch. An empty list of servers, read by mistake, would do that. Should such
   a plan be refused?
3. **Doing each node's `Work` in turn loses data,** though it's the natural way to loop over a plan.
   When I changed demo/join.stet to do so, it still came out right with three copies, so a user's
   test may not notice. With one copy, it lost 175 of 1,000 keys.
4. **A plan is slow if every node holds every key.** When one node leaves and the count is the
   number of nodes, the whole plan is one drop. It takes 9 s and 1.1 GB for 300 nodes, and 80 s and
   4.4 GB for 600. Speed is only promised for a few replicas. Does this use matter?
5. **Finding a stand-in for a very heavy node is slow.** With two nodes and the heavy one down, a
   lookup takes 0.5 µs at weights of 100 and 1, 20 µs at 4,096 and 1, and 470 µs at 65,536 and 1.
   You've accepted this for `replicas`, but here it happens with a count of 1.

You settled two more in the ticket on planning, and they're as they were.
- If a key's hash depends on the order of a stored Set, all three comparisons report nothing, though
  810 of 1,000 keys changed owner. A stored 0.0 against -0.0 does the same.
- A weight of 1,000,000 is accepted, and a join with it takes about 5 GB.
