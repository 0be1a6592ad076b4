// The terms in which the ring's claims are written.

part of hashring

pub spec fn total_weight<Node>(listed: [Member<Node>]) -> Int {
  listed.sum(member => member.weight)
}

// Whether a ring has room for the points of all these nodes.
pub spec fn fits<Node>(listed: [Member<Node>], density: Density) -> Bool {
  total_weight(listed) * density <= max_points
}

// Whether two rings hash keys with the same function, whatever their points are. It takes both
// tests, since == ignores the order of a Map or a Set that the function stores, and fails on a NaN.
pub spec fn hashes_keys_alike<Node: Ordered + Key + Copy + Owned, K>(
  a: Ring<Node, K>,
  b: Ring<Node, K>,
) -> Bool {
  a.hash_key == b.hash_key and identical(a.hash_key, b.hash_key)
}

// Whether two rings have the same hash functions and density.
pub spec fn hashes_alike<Node: Ordered + Key + Copy + Owned, K>(
  a: Ring<Node, K>,
  b: Ring<Node, K>,
) -> Bool {
  identical(a.hash_key, b.hash_key)
    and identical(a.hash_point, b.hash_point)
    and a.density == b.density
}

// Whether two rings are alike in everything but this node's weight.
pub spec fn differs_only_in<Node: Ordered + Key + Copy + Owned, K>(
  a: Ring<Node, K>,
  b: Ring<Node, K>,
  node: Node,
) -> Bool {
  hashes_alike(a, b) and every other: Node { other == node or a.weight(other) == b.weight(other) }
}

// Whether the node has a point with this number, which depends on no other node's weight.
pub spec fn Ring.has_point(self, node: Node, number: u32) -> Bool {
  number < @weight(node) * @density
}

// Whether a walk from the hash meets this point before those of the nodes that aren't skipped. If
// points collide, it meets the least node's first.
pub spec fn Ring.is_next_point(self, hash: u64, node: Node, number: u32, skipped: [Node]) -> Bool {
  @has_point(node, number) and every other: Node {
    every other_number: u32 {
      if @has_point(other, other_number) and not skipped.has(other) {
        near = distance(hash, @hash_point(node, number))
        far = distance(hash, @hash_point(other, other_number))
        near < far or (near == far and node <= other)
      }
    }
  }
}

// Whether this is the first node that a walk from the hash meets, apart from those that it skips.
pub spec fn Ring.is_next(self, hash: u64, node: Node, skipped: [Node]) -> Bool {
  not skipped.has(node) and any number: u32 { @is_next_point(hash, node, number, skipped) }
}

// The replica list of the keys that have this hash.
pub spec fn Ring.replica_list(self, hash: u64, count: Count) -> [Node] {
  opaque

  claim are_distinct(result)
  claim every node in result {
    any member in @members { member.node == node }
  }

  @first_met(hash, min(count, @members.size))
}

spec fn Ring.first_met(self, hash: u64, count: Int) -> [Node] {
  claim are_distinct(result)
  claim every node in result {
    any member in @members { member.node == node }
  }

  if count <= 0 { return [] }
  earlier = @first_met(hash, count - 1)
  next = @members.first_where(member => @is_next(hash, member.node, earlier)) else return earlier
  earlier + [next.node]
}

// How many of the ring's nodes aren't down.
pub spec fn Ring.count_up(self, down: [Node]) -> Int {
  @members.count(member => not down.has(member.node))
}

pub spec fn are_distinct<Node: Equal>(nodes: [Node]) -> Bool {
  every j in 0..nodes.size {
    every i in 0..j { nodes[i] != nodes[j] }
  }
}

// Whether the point is one that a member's weight gives it.
spec fn is_due<Node>(
  point: Point,
  listed: [Member<Node>],
  density: Density,
  hash_point: fn(Node, u32) -> u64,
) -> Bool {
  point.rank < listed.size
    and point.number < listed[point.rank].weight * density
    and point.hash == hash_point(listed[point.rank].node, point.number)
}

spec fn Ring.are_due(self, placed: [Point], listed: [Member<Node>]) -> Bool {
  every point in placed { is_due(point, listed, @density, @hash_point) }
}

spec fn Ring.can_hold(self, listed: [Member<Node>]) -> Bool {
  is_membership(listed) and fits(listed, @density)
}

spec fn lists(placed: [Point], rank: Int, number: Int) -> Bool {
  any point in placed { point.rank == rank and point.number == number }
}

spec fn has_all_due<Node>(placed: [Point], listed: [Member<Node>], density: Density) -> Bool {
  every rank, member in listed {
    every number in 0..member.weight * density { lists(placed, rank, number) }
  }
}

// Whether all the hashes in the move's range have the two different owners that it names.
pub spec fn is_true_move<Node: Ordered + Key + Copy + Owned, K>(
  before: Ring<Node, K>,
  after: Ring<Node, K>,
  move: Move<Node>,
) -> Bool {
  move.first <= move.last and move.from != move.to and every hash: u64 {
    if move.first <= hash <= move.last {
      before.owner_at(hash) == move.from and after.owner_at(hash) == move.to
    }
  }
}

pub spec fn is_covered<Node>(moves: [Move<Node>], hash: u64) -> Bool {
  any move in moves { move.first <= hash <= move.last }
}

// Whether the moves are in ascending order, don't overlap, and couldn't be joined into fewer.
pub spec fn are_tidy<Node: Equal>(moves: [Move<Node>]) -> Bool {
  every at in 1..moves.size {
    (earlier, later) = (moves[at - 1], moves[at])
    earlier.last < later.first
      and (earlier.last + 1 < later.first or earlier.from != later.from or earlier.to != later.to)
  }
}

// Whether the ranges are in ascending order, and none is empty or touches the next.
pub spec fn are_apart(ranges: [HashRange]) -> Bool {
  (every range in ranges { range.first <= range.last })
    and every at in 1..ranges.size { ranges[at - 1].last + 1 < ranges[at].first }
}

pub spec fn has_hash(ranges: [HashRange], hash: u64) -> Bool {
  any range in ranges { range.first <= hash <= range.last }
}

// Whether all the hashes in the change's range have the two different lists that it names.
pub spec fn is_true_change<Node: Ordered + Key + Copy + Owned, K>(
  before: Ring<Node, K>,
  after: Ring<Node, K>,
  count: Count,
  new_count: Count,
  change: ReplicaChange<Node>,
) -> Bool {
  change.first <= change.last and change.from != change.to and every hash: u64 {
    if change.first <= hash <= change.last {
      before.replica_list(hash, count) == change.from
        and after.replica_list(hash, new_count) == change.to
    }
  }
}

pub spec fn has_change<Node>(changes: [ReplicaChange<Node>], hash: u64) -> Bool {
  any change in changes { change.first <= hash <= change.last }
}

// Whether one change ends before another starts, and couldn't be joined to it.
pub spec fn is_change_before<Node: Equal>(
  lower: ReplicaChange<Node>,
  higher: ReplicaChange<Node>,
) -> Bool {
  lower.last < higher.first
    and (lower.last + 1 < higher.first or lower.from != higher.from or lower.to != higher.to)
}

// Whether the fetches are in ascending order, don't overlap, and couldn't be joined into fewer.
pub spec fn are_tidy_fetches<Node: Equal>(fetches: [Fetch<Node>]) -> Bool {
  (every fetch in fetches { fetch.first <= fetch.last }) and every at in 1..fetches.size {
    (lower, higher) = (fetches[at - 1], fetches[at])
    lower.last < higher.first and (lower.last + 1 < higher.first or lower.sources != higher.sources)
  }
}

pub spec fn has_fetch<Node>(fetches: [Fetch<Node>], hash: u64) -> Bool {
  any fetch in fetches { fetch.first <= hash <= fetch.last }
}

// Whether each fetch that has the hash names these sources.
pub spec fn fetches_from<Node: Equal>(fetches: [Fetch<Node>], hash: u64, sources: [Node]) -> Bool {
  every fetch in fetches {
    if fetch.first <= hash <= fetch.last { fetch.sources == sources }
  }
}

// The sources for a range that had this replica list, if this is the new ring.
pub spec fn Ring.sources_for(self, old_list: [Node]) -> [Node] {
  opaque

  claim every node: Node { result.has(node) == old_list.has(node) }
  claim every at in 1..result.size { @weight(result[at - 1]) > 0 or @weight(result[at]) == 0 }

  old_list.filter(node => @weight(node) > 0) + old_list.filter(node => @weight(node) == 0)
}

// Whether a node's fetches are right for a hash whose replica list goes from one of these to the
// other, if this is the new ring.
pub spec fn Ring.are_fetches_at(
  self,
  work: Work<Node, Fetch<Node>>,
  hash: u64,
  from: [Node],
  to: [Node],
) -> Bool {
  has_fetch(work.ranges, hash) == (to.has(work.node) and not from.has(work.node))
    and fetches_from(work.ranges, hash, @sources_for(from))
}

// The same, for its drops.
pub spec fn are_drops_at<Node: Equal>(
  work: Work<Node, HashRange>,
  hash: u64,
  from: [Node],
  to: [Node],
) -> Bool {
  has_hash(work.ranges, hash) == (from.has(work.node) and not to.has(work.node))
}

// Whether the nodes are in ascending order, and each has something to do.
pub spec fn is_stage<Node: Ordered, Range>(stage: [Work<Node, Range>]) -> Bool {
  every j in 0..stage.size {
    stage[j].ranges.size > 0 and every i in 0..j { stage[i].node < stage[j].node }
  }
}

pub spec fn has_work<Node: Equal, Range>(stage: [Work<Node, Range>], node: Node) -> Bool {
  any work in stage { work.node == node }
}
