// A consistent hash ring, which shares keys among a changing set of weighted nodes and moves few of
// them when that set changes.
//
// The package's helpers say `claim if …` and never `proved require`, since each program that
// imported it would have to prove those again for its own types.

pub module

part available
part changes
part former_terms
part holdings
part moves
part plan
part ranges
part terms
part proofs/int_hashes
part proofs/plan
part proofs/replica_list
part proofs/walk
part proofs/weight_change

import ./members {
  gives_weight, in_order, is_membership, rank_of, repeats_a_node, weight_of, with_weight,
}
import ./points {
  Point, arc_end, arc_of, arc_rank, binary_digits, distance, is_ascending, is_met_first, is_walk,
  next_ranks, scan_to_arc,
}
import ./sweep { Sweep }

// A node's share of the keys, relative to the others. A node whose weight is 0 isn't on the ring.
pub type Weight = members.Weight

// A node and its weight.
pub type Member<Node> = members.Member<Node>

// The number of points that a node gets for each unit of its weight.
pub type Density = Int where it >= 1

// How many replicas to list.
pub type Count = Int where it >= 0

// With this many points, a node's share is typically within 8% of what its weight asks for.
pub const default_density = 160

// The most points that a ring can hold, since a point keeps its node and its number in 32 bits
// each.
pub const max_points = 0xffff_ffff

// The weights' total, times the density, would be over max_points.
pub data TooManyPoints {}

TooManyPoints is Shown {
  fn text(self) -> Text {
    "the weights and density ask for more than {max_points} points"
  }
}

// A list of members names the same node more than once.
pub data RepeatedNode {}

RepeatedNode is Shown {
  fn text(self) -> Text { "a node is listed more than once" }
}

// Assigns keys of type K to nodes. Node has to be a Key only to rule out floats, since a NaN has no
// place in the order of the nodes.
pub type Ring<Node: Ordered + Key + Copy + Owned, K> {
  hash_key: fn(K) -> u64,
  hash_point: fn(Node, u32) -> u64,
  pub readonly density: Density,
  // The nodes on the ring and their weights, in ascending order of node.
  pub readonly members: List<Member<Node>>,
  points: List<Point>,
}
  claim is_membership(@members)
  claim fits(@members, @density)
  claim is_ascending(@points)
  // The ring has just the points that its members' weights give them.
  claim every point in @points { is_due(point, @members, @density, @hash_point) }
  claim has_all_due(@points, @members, @density)

// Returns an empty ring. hash_point is given a node and the number of one of its points, from 0.
// Both functions must spread their results evenly over the same range, such as all of u64, or one
// node may get every key, with no error. If hash_key has 32 bits, cut hash_point to 32 bits too.
pub fn Ring.new(
  take hash_key: fn(K) -> u64,
  take hash_point: fn(Node, u32) -> u64,
  density: Density = default_density,
) -> Ring<Node, K> {
  claim result.members.is_empty() and result.density == density
  claim identical(result.hash_key, old hash_key) and identical(result.hash_point, old hash_point)
  claim never panics
  claim terminates

  Ring { hash_key, hash_point, density, members: [], points: [] }
}

// Returns the node's weight, which is 0 if it isn't on the ring.
pub fn Ring.weight(self, node: Node) -> Weight {
  claim gives_weight(@members, node, result)

  weight_of(@members, node)
}

// Adds a node, or changes its weight. A weight of 0 removes it. Setting the weight that it already
// has takes about as long as reading it.
pub fn Ring.set_weight(edit self, take node: Node, weight: Weight) fails TooManyPoints {
  spec total = total_weight(old @members) - (old self).weight(old node) + weight

  claim fails == (total * @density > max_points)
  claim if succeeds { @weight(old node) == weight } else { identical(self, old self) }
  claim differs_only_in(old self, self, old node)
  claim if weight == (old self).weight(old node) { identical(self, old self) }
  claim before Ring<Node, K>.points_for(_, _) { weight != (old self).weight(old node) }
  claim before Ring<Node, K>.hash_new_point(_, hashed, number) {
    not (old self).has_point(hashed, number)
  }

  if weight == @weight(node) { return }
  next = with_weight(@members, node, weight)
  if not has_room(next, @density) { fail TooManyPoints {} }
  (@points, @members) = (@points_for(next), next)
}

// Removes a node, and returns whether it was on the ring.
pub fn Ring.remove(edit self, node: Node) -> ignorable Bool {
  claim result == ((old self).weight(node) > 0)
  claim @weight(node) == 0 and differs_only_in(old self, self, node)
  claim before Ring<Node, K>.points_for(_, _) { (old self).weight(node) > 0 }
  claim before Ring<Node, K>.hash_new_point(_, hashed, number) {
    not (old self).has_point(hashed, number)
  }

  if @weight(node) == 0 { return false }
  next = with_weight(@members, node, 0)
  (@points, @members) = (@points_for(next), next)
  true
}

// Replaces all the ring's nodes with those listed, which may be in any order. Every change passes
// over all the points, so this is much faster than setting many weights one at a time.
//
// A list that repeats a node fails with RepeatedNode whatever its weights are, since it doesn't say
// how many points that node should have.
pub fn Ring.set_members(edit self, listed: [Member<Node>]) fails RepeatedNode | TooManyPoints {
  claim fails == (repeats_a_node(listed) or not fits(listed, @density))
  claim (fails RepeatedNode) == repeats_a_node(listed)
  claim if succeeds {
    every node: Node { gives_weight(listed, node, @weight(node)) }
  }

  claim if fails { identical(self, old self) }
  claim hashes_alike(old self, self)
  claim before Ring<Node, K>.points_for(_, changed) { changed != old @members }
  claim before Ring<Node, K>.hash_new_point(_, hashed, number) {
    not (old self).has_point(hashed, number)
  }

  next = in_order(listed) else fail RepeatedNode {}
  if next == @members { return }
  if not has_room(next, @density) { fail TooManyPoints {} }
  (@points, @members) = (@points_for(next), next)
}

// Returns the key's position on the ring.
pub fn Ring.hash_of(self, key: K) -> u64 { @hash_key(key) }

// Returns the node that the key belongs to, or none if the ring is empty.
pub fn Ring.owner(self, key: K) -> read Node? {
  claim result == @owner_at(@hash_key(key))
  claim points.is_before.calls.size <= binary_digits(@points.size)

  @owner_at(@hash_of(key))
}

// Returns the owner of the keys that have this hash, or none if the ring is empty.
pub fn Ring.owner_at(self, hash: u64) -> read Node? {
  claim (result is none) == @members.is_empty()
  claim if result is some(node) { @is_next(hash, node, []) }
  claim points.is_before.calls.size <= binary_digits(@points.size)

  arc = arc_of(@points, hash)
  proof if not @points.is_empty() {
    first_point_gives_next_node(
      self,
      hash,
      @points[if arc < @points.size { arc } else { 0 }],
      [],
      [],
    )
  }

  @arc_owner(arc)
}

// Returns the key's owner, followed by the other nodes in the order that a walk onward around the
// ring first meets them. The list has `count` nodes, or all of them if the ring has fewer.
pub fn Ring.replicas(self, key: K, count: Count) -> List<Node> {
  claim result == @replicas_at(@hash_key(key), count)

  // It searches once, and then walks at most one lap, and only while it needs another node.
  claim points.is_before.calls.size <= binary_digits(@points.size)
  claim points.meet.calls.size <= @points.size
  claim before points.meet(met, _) { met.size < min(count, @members.size) }

  @replicas_at(@hash_of(key), count)
}

// Returns the replicas of the keys that have this hash.
pub fn Ring.replicas_at(self, hash: u64, count: Count) -> List<Node> {
  claim result.size == min(count, @members.size)
  claim every at, node in result { @is_next(hash, node, result[..at]) }
  claim result == @replica_list(hash, count)

  // It searches once, and then walks at most one lap, and only while it needs another node.
  claim points.is_before.calls.size <= binary_digits(@points.size)
  claim points.meet.calls.size <= @points.size
  claim before points.meet(met, _) { met.size < min(count, @members.size) }

  // Asking for no more nodes than there are lets the walk stop before it has made a whole lap.
  ranks = next_ranks(@points, hash, min(count, @members.size))
  nodes = ranks.map(rank => @members[rank].node)
  proof walk_gives_next_nodes(self, hash, [], ranks, 0, nodes)
  proof full_lap_meets_all(self, ranks)
  proof only_replica_list(self, hash, count, nodes)
  nodes
}

fn Ring.arc_owner(self, arc: Size) -> read Node? { @members[try arc_rank(@points, arc)].node }

// Starts a sweep of all the replica lists, from the top hash down.
fn Ring.start_sweep(self, count: Count) -> Sweep {
  claim @is_sweep(result, count, u64.max_value())

  start = Sweep.new(@points, min(count, @members.size))
  proof full_lap_meets_all(self, start.ranks)
  start
}

fn has_room<Node>(next: [Member<Node>], density: Density) -> Bool {
  claim result == fits(next, density)

  var room = max_points / density
  for member in next {
    if member.weight > room { return false }
    room -= member.weight
  }

  true
}

// Whether every rank and every point's number fits its field in a Point. This follows from having
// room, but the helpers below have to require it, or a program under `must not panic` couldn't
// prove their arithmetic.
fn fits_in_32_bits<Node>(next: [Member<Node>], density: Density) -> Bool {
  next.size <= max_points and next.all(member => member.weight <= max_points / density)
}

// Returns the points of another membership. Only those that the ring doesn't have yet are hashed.
// allow(slow-guard): it goes through all the members anyway, and through all their points.
fn Ring.points_for(self, next: [Member<Node>]) -> List<Point> {
  require fits_in_32_bits(next, @density)
  claim before Ring<Node, K>.hash_new_point(_, node, number) { not @has_point(node, number) }
  claim is_ascending(result)
  claim if @can_hold(next) {
    @are_due(result, next) and has_all_due(result, next, @density)
  }

  var placed = @kept_points(next)
  placed.append(@added_points(next))

  // The kept points are still in order, which the sort takes advantage of.
  placed.sort()
  placed
}

// Returns the points that remain in the next membership, with the ranks that their nodes have
// there.
fn Ring.kept_points(self, next: [Member<Node>]) -> List<Point> {
  require fits_in_32_bits(next, @density)
  claim if @can_hold(next) { @are_due(result, next) }
  claim if @can_hold(next) {
    every rank, member in next {
      every number in 0..min(member.weight, @weight(member.node)) * @density {
        includes_point(result, rank, number)
      }
    }
  }

  new_ranks = @members.map(member => rank_of(next, member.node))
  @points.filter_map(point => {
    rank = try new_ranks[point.rank]
    if point.number >= next[rank].weight * @density { return none }
    Point { ..point, rank: u32(rank) }
  })
}

// Returns the points of the nodes that join, and the extra points of those whose weight rises.
fn Ring.added_points(self, next: [Member<Node>]) -> List<Point> {
  require fits_in_32_bits(next, @density)
  claim if @can_hold(next) { @are_due(result, next) }
  claim if @can_hold(next) {
    every rank, member in next {
      every number in @weight(member.node) * @density..member.weight * @density {
        includes_point(result, rank, number)
      }
    }
  }

  var added = List<Point>()
  for rank, member in next {
    for number in @weight(member.node) * @density..member.weight * @density {
      hash = @hash_new_point(member.node, u32(number))
      added.push(Point { hash, rank: u32(rank), number: u32(number) })
    }
  }

  added
}

// This is a function so that a claim can say which points a change hashes.
fn Ring.hash_new_point(self, node: Node, number: u32) -> u64 { @hash_point(node, number) }
