# Reviews

## 2027-01-06, at 148196e
**No bug found.**

### What I tried
All of it was run from separate programs that import the package.
- **Every lookup, change and comparison, against a model of my own.** It took 9,600 random changes,
  on rings of up to 43 nodes, and none of the 165,913 answers differed. The points were spread out,
  crowded together, at both ends of the ring or all on one hash. Counts and weights ran from 0 to
  the largest Int. The lists of down nodes were empty or long, with repeats and unknown nodes, and
  the rings that were compared could differ in density and in how they hash points.
- **Odd use:** passing a ring its own members or its own owner, and names that are empty, hold a
  NUL, differ only in case or in how an accent is written, or are 100,000 bytes long. Rings whose
  key hashes differ in function, in secret or in the position of an argument are refused.
- **README.md's examples** print what it says. Its figures for memory and shares are about right.
- **Size:** 10,000 nodes with from 5 to all of them down, and a join on 100,000 nodes. The ticket's
  case 7 takes 0.24 s. With a third of 10,000 nodes down, a lookup takes 0.5 ms.
- **`must not panic`** was proved in each of 20 importers, each with its own type of node, such as
  tuples, arrays, nested lists and records, Box, Frozen, and refined and distinct types.

### For the owner to decide
README.md names each of these gaps, so I don't count them as bugs. I tried each, and it could hurt.
1. **Hashes with different ranges put every key on one node, with no error.** With a 32-bit key hash
   and README.md's 64-bit point hash, one of 10 nodes owned all of 1,000 keys. Is one sentence in
   README.md warning enough?
2. **A plan can lose every copy.** Planning to an empty ring, or to a count of 0, has every node drop
   everything and none fetch. An empty list of servers, read by mistake, would do that. Should such
   a plan be refused?
3. **Doing each node's `Work` in turn loses data,** though it's the natural way to loop over a plan.
   When I changed demo/join.stet to do so, it still came out right with three copies, so a user's
   test may not notice. With one copy, it lost 175 of 1,000 keys.
4. **A plan is slow if every node holds every key.** When one node leaves and the count is the
   number of nodes, the whole plan is one drop. It takes 9 s and 1.1 GB for 300 nodes, and 80 s and
   4.4 GB for 600. Speed is only promised for a few replicas. Does this use matter?
5. **Finding a stand-in for a very heavy node is slow.** With two nodes and the heavy one down, a
   lookup takes 0.5 µs at weights of 100 and 1, 20 µs at 4,096 and 1, and 470 µs at 65,536 and 1.
   You've accepted this for `replicas`, but here it happens with a count of 1.

You settled two more in the ticket on planning, and they're as they were.
- If a key's hash depends on the order of a stored Set, all three comparisons report nothing, though
  810 of 1,000 keys changed owner. A stored 0.0 against -0.0 does the same.
- A weight of 1,000,000 is accepted, and a join with it takes about 5 GB.
