# Notes

## Open questions about the spec
- **What does comparing two rings mean if they hash keys differently?** A key then has a different
  hash on each ring, so no list of ranges could be exact. The comparison is refused. Rings that
  differ only in their point hash or their density can be compared. The ring can't tell two
  key hashes apart if their stored arguments are `==`, as two Sets in different orders are. A hash
  that depends on such a difference breaks rule 6, so README.md rules it out. But nothing enforces
  that, and the wrong answer is silent. Should it be ruled out by type? The user would then pass the
  hash's settings as a value that can't hold a Map, a Set or a float, which changes `Ring.new` for
  every caller.
- **Is a weight of 0 a node with no points, or no node?** Here it's no node, so a node that's on the
  ring can always serve as a replica.
- **Should a huge weight be refused before memory runs out?** The spec gives no limit, so the only
  one is the 2^32 - 1 points that fit the layout. A weight of a million is accepted, and needs about
  5 GB. The alternative is a limit that the caller chooses, with a lower default.
- **Must replicas be quick when weights are very uneven?** The spec only asks that of the owner.
  With weights of 16,384, 16,384 and 1, listing all three takes about 300 times as long as listing
  two. The alternative is an index of each node's points, which costs memory on every ring.

## Rules that must always hold
1. My key belongs to the node with the next point around the ring, and has an owner whenever the
   ring has a node.
2. When I add a node or raise its weight, keys move only onto that node.
3. When I remove a node or lower its weight, only keys that it held move.
4. Two rings with the same nodes and weights agree on every key, in whatever order they were built,
   and even when hashes collide.
5. A replica list starts with the owner, goes onward around the ring, never names a node twice, and
   is short only if the ring has too few nodes.
6. The ranges that I get by comparing two rings cover every key whose owner changed and no other,
   and name its old and new owners.
7. A change that's refused leaves my ring as it was.
8. Finding my key's owner takes time that's logarithmic in the number of points.
9. Listing replicas takes that time too, plus a walk that stops as soon as it has enough nodes, or
   all that the ring has.
