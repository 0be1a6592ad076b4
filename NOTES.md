# Notes

## Open questions about the spec
- **What does comparing two rings mean if they hash keys differently?** A key then has a different
  hash on each ring, so no list of ranges could be exact. The comparison is refused. Rings that
  differ only in their point hash or their density can be compared. The ring can't tell two
  key hashes apart if their stored arguments are `==`, as two Sets in different orders are. A hash
  that depends on such a difference breaks rule 6, so README.md rules it out.
- **Is a weight of 0 a node with no points, or no node?** Here it's no node, so a node that's on the
  ring can always serve as a replica.

## Rules that must always hold
1. My key belongs to the node with the next point around the ring, and has an owner whenever the
   ring has a node.
2. When I add a node or raise its weight, keys move only onto that node.
3. When I remove a node or lower its weight, only keys that it held move.
4. Two rings with the same nodes and weights agree on every key, in whatever order they were built,
   and even when hashes collide.
5. A replica list starts with the owner, goes onward around the ring, never names a node twice, and
   is short only if the ring has too few nodes.
6. The ranges that I get by comparing two rings cover every key whose owner changed and no other,
   and name its old and new owners.
7. A change that's refused leaves my ring as it was.
8. Finding my key's owner takes time that's logarithmic in the number of points.
9. Listing replicas takes that time too, plus a walk that stops as soon as it has enough nodes, or
   all that the ring has.
