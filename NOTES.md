# Notes

## Open questions about the spec
None.

## Rules that must always hold
1. My key belongs to the node with the next point around the ring, and has an owner whenever the
   ring has a node.
2. When I add a node or raise its weight, keys move only onto that node.
3. When I remove a node or lower its weight, only keys that it held move.
4. Two rings with the same nodes and weights agree on every key, in whatever order they were built,
   and even when hashes collide.
5. A replica list starts with the owner, goes onward around the ring, never names a node twice, and
   is short only if the ring has too few nodes.
6. The ranges that I get by comparing two rings cover every key whose owner changed and no other,
   and name its old and new owners.
7. A change that's refused leaves my ring as it was.
8. Finding my key's owner takes time that's logarithmic in the number of points.
9. Listing replicas takes that time too, plus a walk that stops as soon as it has enough nodes, or
   all that the ring has.
10. The ranges that a node holds cover just the hashes whose replica list has that node.
11. When I compare two rings' replica lists, my key's hash is in a reported range just when its list
    changed, if only in order, and that range names both lists.
12. A plan has two stages: each node that fetches, and then each node that drops, both in ascending
    order of node. If each key starts on its replicas and I carry out the plan in that order, every
    source still has the range when it's fetched, and each node ends with exactly what it holds on
    the new ring. No node fetches what it has.
13. A fetch's sources are all the nodes of the old list. Those that have left the ring come last,
    and each group keeps its old order.
14. With the count unchanged, when one node joins or gains weight, no other node fetches anything.
    When one leaves or loses weight, no other drops anything.
15. Every list of ranges ascends without overlapping or wrapping, and two ranges that touch are
    joined unless they name different nodes, or the same ones in a different order.
16. Every comparison refuses rings that hash keys differently, and accepts rings that differ in
    density or in how they hash points.
17. For a few replicas, finding what a node holds, which lists change or the plan takes time roughly
    in proportion to the rings' points, even when weights are very uneven.
18. When I say which nodes are down, the answer never names one of them.
19. Each of my key's replicas that's up is still in that answer. If all of them are up, the answer
    is the replica list.
20. The next nodes around the ring that are up stand in for the replicas that are down, and come
    after the replicas that are up. The answer never names a node twice, and is short only if too
    few nodes are up.
21. It makes no difference in what order I name the down nodes, or if I name one twice, or one that
    isn't on the ring.
22. That lookup takes a search for each node that I name and one for my key, plus a walk that stops
    as soon as it has enough nodes that are up, or all of them.
23. No plan that I'm given drops the last copy of a key. A plan is refused if the old replica lists
    aren't empty and the new ones are, though rule 16's error comes first. The other two comparisons
    still answer for such rings.
24. A plan assumes that each key is on its replicas. README.md shows how I hand back what was
    written while a node was down, and clears a key from a stand-in only once it's copied. The
    package has no call for that.
25. The ring never guesses at a hash function's range. Beside its first example, README.md says that
    both hashes must cover the same range, what happens if they don't, and what to do if my key hash
    has 32 bits.
26. Setting an unchanged weight, or 0 for a node that's absent, changes no answer, doesn't pass over
    the ring's points, and takes about as long as reading the weight.
