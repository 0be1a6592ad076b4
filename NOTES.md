# Notes

## Open questions about the spec
None.

## Rules that must always hold
1. My key belongs to the node with the next point around the ring, and has an owner whenever the
   ring has a node.
2. When I add a node or raise its weight, keys move only onto that node, and with the count
   unchanged, no other node fetches anything. When I remove a node or lower its weight, only keys
   that it held move, and with the count unchanged, no other node drops anything.
3. Two rings with the same nodes and weights agree on every key, in whatever order they were built,
   and even when hashes collide.
4. A change that's refused leaves my ring as it was. So does setting an unchanged weight, or 0 for a
   node that's absent.
5. A replica list starts with the owner, goes onward around the ring, never names a node twice, and
   is short only if the ring has too few nodes.
6. When I say which nodes are down, I get the replica list that the ring would give without them. So
   it names none of them, and has each replica that's up, followed by the stand-ins. Their order,
   repeats and nodes that aren't on the ring make no difference.
7. The ranges that a node holds cover just the hashes whose replica list has that node.
8. The ranges that I get by comparing two rings cover just the keys whose owner changed, or whose
   replica list did, if only in order. Each names the old and new owners, or both lists.
9. Every list of ranges ascends without overlapping or wrapping, and two ranges that touch are
   joined unless they name different nodes, or the same ones in a different order.
10. Every comparison refuses rings that hash keys differently, before any other error. It accepts
    rings that differ in density or in how they hash points, and never guesses at a hash's range.
11. A plan has each node that fetches, and then each node that drops, both in ascending order of
    node. If each key starts on its replicas and I follow that order, every source still has the
    range when it's fetched, no node fetches what it has, and each ends with exactly what it holds
    on the new ring. No key loses its last copy, so a plan is refused if the old replica lists have
    nodes and the new ones don't. The other two comparisons still answer for such rings.
12. A fetch's sources are all the nodes of the old list. Those that have left the ring come last,
    and each group keeps its old order.
13. A lookup takes time that's logarithmic in the number of points, plus a search for each node that
    I say is down, and a walk that stops as soon as it has enough nodes, or all that are up. Setting
    an unchanged weight doesn't pass over the points, and takes about as long as reading it.
14. For a few replicas, finding what a node holds, which lists change or the plan takes work roughly
    in proportion to the rings' points, even when weights are very uneven. On 100,000 nodes, the
    time may grow faster than that.
