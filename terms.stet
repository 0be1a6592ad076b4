// The terms in which the ring's claims are written.

part of hashring

pub spec fn total_weight<Node>(listed: [Member<Node>]) -> Int {
  listed.sum(member => member.weight)
}

// Whether a ring has room for the points of all these nodes.
pub spec fn fits<Node>(listed: [Member<Node>], density: Density) -> Bool {
  total_weight(listed) * density <= max_points
}

// Whether two rings hash keys with the same function, whatever their points are. It takes both
// tests, since == ignores the order of a Map or a Set that the function stores, and fails on a NaN.
pub spec fn hashes_keys_alike<Node: Ordered + Key + Copy + Owned, K>(
  a: Ring<Node, K>,
  b: Ring<Node, K>,
) -> Bool {
  a.hash_key == b.hash_key and identical(a.hash_key, b.hash_key)
}

// Whether two rings have the same hash functions and density.
pub spec fn hashes_alike<Node: Ordered + Key + Copy + Owned, K>(
  a: Ring<Node, K>,
  b: Ring<Node, K>,
) -> Bool {
  identical(a.hash_key, b.hash_key)
    and identical(a.hash_point, b.hash_point)
    and a.density == b.density
}

// Whether two rings are alike in everything but this node's weight.
pub spec fn differs_only_in<Node: Ordered + Key + Copy + Owned, K>(
  a: Ring<Node, K>,
  b: Ring<Node, K>,
  node: Node,
) -> Bool {
  hashes_alike(a, b) and every other: Node { other == node or a.weight(other) == b.weight(other) }
}

// Whether the node has a point with this number, which depends on no other node's weight.
pub spec fn Ring.has_point(self, node: Node, number: u32) -> Bool {
  number < @weight(node) * @density
}

// Whether a walk from the hash meets this point before those of the nodes that aren't skipped. If
// points collide, it meets the least node's first.
pub spec fn Ring.is_next_point(self, hash: u64, node: Node, number: u32, skipped: [Node]) -> Bool {
  @has_point(node, number) and every other: Node {
    every other_number: u32 {
      if @has_point(other, other_number) and not skipped.has(other) {
        near = distance(hash, @hash_point(node, number))
        far = distance(hash, @hash_point(other, other_number))
        near < far or (near == far and node <= other)
      }
    }
  }
}

// Whether this is the first node that a walk from the hash meets, apart from those that it skips.
pub spec fn Ring.is_next(self, hash: u64, node: Node, skipped: [Node]) -> Bool {
  not skipped.has(node) and any number: u32 { @is_next_point(hash, node, number, skipped) }
}

// The replica list of the keys that have this hash.
pub spec fn Ring.replica_list(self, hash: u64, count: Count) -> [Node] {
  opaque

  claim are_distinct(result)
  claim every node in result {
    any member in @members { member.node == node }
  }

  @first_met(hash, min(count, @members.size))
}

spec fn Ring.first_met(self, hash: u64, count: Int) -> [Node] {
  claim are_distinct(result)
  claim every node in result {
    any member in @members { member.node == node }
  }

  if count <= 0 { return [] }
  earlier = @first_met(hash, count - 1)
  next = @members.first_where(member => @is_next(hash, member.node, earlier)) else return earlier
  earlier + [next.node]
}

// How many of the ring's nodes aren't down.
pub spec fn Ring.count_up(self, down: [Node]) -> Int {
  @members.count(member => not down.has(member.node))
}

pub spec fn are_distinct<Node: Equal>(nodes: [Node]) -> Bool {
  every j in 0..nodes.size {
    every i in 0..j { nodes[i] != nodes[j] }
  }
}

// Whether the point is one that a member's weight gives it.
spec fn is_due<Node>(
  point: Point,
  listed: [Member<Node>],
  density: Density,
  hash_point: fn(Node, u32) -> u64,
) -> Bool {
  point.rank < listed.size
    and point.number < listed[point.rank].weight * density
    and point.hash == hash_point(listed[point.rank].node, point.number)
}

spec fn Ring.are_due(self, placed: [Point], listed: [Member<Node>]) -> Bool {
  every point in placed { is_due(point, listed, @density, @hash_point) }
}

spec fn Ring.can_hold(self, listed: [Member<Node>]) -> Bool {
  is_membership(listed) and fits(listed, @density)
}

spec fn includes_point(placed: [Point], rank: Int, number: Int) -> Bool {
  any point in placed { point.rank == rank and point.number == number }
}

spec fn has_all_due<Node>(placed: [Point], listed: [Member<Node>], density: Density) -> Bool {
  every rank, member in listed {
    every number in 0..member.weight * density { includes_point(placed, rank, number) }
  }
}

// How claims see any kind of range. It shares nothing with Joinable, which is the code that they
// check. Two ranges are alike if they name the same nodes in the same order.
trait Span {
  spec start(self) -> u64
  spec end(self) -> u64
  spec is_like(self, other: Self) -> Bool
}

pub HashRange is Span {
  spec fn start(self) -> u64 { @first }
  spec fn end(self) -> u64 { @last }
  spec fn is_like(self, _other: Self) -> Bool { true }
}

pub Move<Node: Equal> is Span {
  spec fn start(self) -> u64 { @first }
  spec fn end(self) -> u64 { @last }
  spec fn is_like(self, other: Self) -> Bool { @from == other.from and @to == other.to }
}

pub ReplicaChange<Node: Equal> is Span {
  spec fn start(self) -> u64 { @first }
  spec fn end(self) -> u64 { @last }
  spec fn is_like(self, other: Self) -> Bool { @from == other.from and @to == other.to }
}

pub Fetch<Node: Equal> is Span {
  spec fn start(self) -> u64 { @first }
  spec fn end(self) -> u64 { @last }
  spec fn is_like(self, other: Self) -> Bool { @sources == other.sources }
}

pub spec fn any_covers<Range: Span>(ranges: [Range], hash: u64) -> Bool {
  any range in ranges { range.start() <= hash <= range.end() }
}

// Whether one range ends before another starts, and couldn't be joined to it.
pub spec fn precedes<Range: Span>(lower: Range, higher: Range) -> Bool {
  lower.end() < higher.start() and (lower.end() + 1 < higher.start() or not lower.is_like(higher))
}

// Whether no range is empty, and they ascend without overlapping and couldn't be joined into fewer.
pub spec fn is_tidy_list<Range: Span>(ranges: [Range]) -> Bool {
  (every range in ranges { range.start() <= range.end() })
    and every at in 1..ranges.size { precedes(ranges[at - 1], ranges[at]) }
}

// Whether all the hashes in the move's range have the two different owners that it names.
pub spec fn is_true_move<Node: Ordered + Key + Copy + Owned, K>(
  before: Ring<Node, K>,
  after: Ring<Node, K>,
  move: Move<Node>,
) -> Bool {
  move.first <= move.last and move.from != move.to and every hash: u64 {
    if move.first <= hash <= move.last {
      before.owner_at(hash) == move.from and after.owner_at(hash) == move.to
    }
  }
}

// Whether all the hashes in the change's range have the two different lists that it names.
pub spec fn is_true_change<Node: Ordered + Key + Copy + Owned, K>(
  before: Ring<Node, K>,
  after: Ring<Node, K>,
  count: Count,
  new_count: Count,
  change: ReplicaChange<Node>,
) -> Bool {
  change.first <= change.last and change.from != change.to and every hash: u64 {
    if change.first <= hash <= change.last {
      before.replica_list(hash, count) == change.from
        and after.replica_list(hash, new_count) == change.to
    }
  }
}

// Whether each fetch that has the hash names these sources.
pub spec fn fetches_from<Node: Equal>(fetches: [Fetch<Node>], hash: u64, sources: [Node]) -> Bool {
  every fetch in fetches {
    if fetch.first <= hash <= fetch.last { fetch.sources == sources }
  }
}

// The sources for a range that had this replica list.
pub spec fn ordered_sources<Node: Ordered + Key + Copy + Owned, K>(
  old_list: [Node],
  new_ring: Ring<Node, K>,
) -> [Node] {
  opaque

  claim result.size == old_list.size
  claim every node: Node { result.has(node) == old_list.has(node) }
  claim every at in 1..result.size {
    new_ring.weight(result[at - 1]) > 0 or new_ring.weight(result[at]) == 0
  }

  old_list.filter(node => new_ring.weight(node) > 0)
    + old_list.filter(node => new_ring.weight(node) == 0)
}

// Whether a node's fetches are right for a hash whose replica list goes from one of these to the
// other.
pub spec fn are_fetches_at<Node: Ordered + Key + Copy + Owned, K>(
  work: Work<Node, Fetch<Node>>,
  hash: u64,
  from: [Node],
  to: [Node],
  new_ring: Ring<Node, K>,
) -> Bool {
  any_covers(work.ranges, hash) == (to.has(work.node) and not from.has(work.node))
    and fetches_from(work.ranges, hash, ordered_sources(from, new_ring))
}

// The same, for its drops.
pub spec fn are_drops_at<Node: Equal>(
  work: Work<Node, HashRange>,
  hash: u64,
  from: [Node],
  to: [Node],
) -> Bool {
  any_covers(work.ranges, hash) == (from.has(work.node) and not to.has(work.node))
}

// Whether the nodes are in ascending order, and each has something to do.
pub spec fn is_stage<Node: Ordered, Range>(stage: [Work<Node, Range>]) -> Bool {
  every j in 0..stage.size {
    stage[j].ranges.size > 0 and every i in 0..j { stage[i].node < stage[j].node }
  }
}

pub spec fn has_work<Node: Equal, Range>(stage: [Work<Node, Range>], node: Node) -> Bool {
  any work in stage { work.node == node }
}
