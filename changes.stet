// Compares two rings' replica lists.

part of hashring

// A range of hashes whose replica list changes. It includes both its ends, and never wraps.
pub data ReplicaChange<Node> { first: u64, last: u64, from: List<Node>, to: List<Node> }

pub fn ReplicaChange.covers(self, hash: u64) -> Bool { @first <= hash <= @last }

ReplicaChange<Node: Equal> is Joinable {
  fn bounds(self) -> HashRange { HashRange { first: @first, last: @last } }
  fn set_bounds(edit self, bounds: HashRange) { (@first, @last) = (bounds.first, bounds.last) }
  fn names_same_nodes(self, other: Self) -> Bool { @from == other.from and @to == other.to }
}

// Returns the ranges of hashes whose `count` replicas on this ring differ from their `other_count`
// replicas on the other, if only in order. They're in ascending order and don't overlap, and two
// that touch have different lists.
pub fn Ring.changes_to(
  self,
  other: Ring<Node, K>,
  count: Count,
  other_count: Count,
) -> List<ReplicaChange<Node>> fails DifferentKeyHash {
  claim fails == (@hash_key != other.hash_key)
  claim if succeeds { is_tidy_list(result) }
  claim if succeeds {
    every change in result { is_true_change(self, other, count, other_count, change) }
  }

  claim if succeeds {
    every hash: u64 {
      any_covers(result, hash)
        == (@replica_list(hash, count) != other.replica_list(hash, other_count))
    }
  }

  // On each ring, it walks at most one lap to start with, and then passes each point at most once.
  claim points.meet.calls.size <= @points.size + other.points.size
  claim sweep.put_first.calls.size <= @points.size + other.points.size

  if @hash_key != other.hash_key { fail DifferentKeyHash {} }

  // Each pass handles the hashes from `last` down to just past the previous point of either ring.
  var changes = List<ReplicaChange<Node>>(), last = u64.max_value()
  var here = @start_sweep(count), there = other.start_sweep(other_count)
  loop {
    invariant @is_sweep(here, count, last) and other.is_sweep(there, other_count, last)
    invariant sweep.put_first.calls.size == @points.size - here.arc + other.points.size - there.arc
    invariant every change in changes {
      last < change.first and is_true_change(self, other, count, other_count, change)
    }

    invariant every at in 1..changes.size { precedes(changes[at], changes[at - 1]) }
    invariant every hash: u64 {
      if hash > last and @replica_list(hash, count) != other.replica_list(hash, other_count) {
        any_covers(changes, hash)
      }
    }

    decreases last

    first = max(here.back_to(@points, last), there.back_to(other.points, last))
    spec ours = @replica_list(last, count)
    spec theirs = other.replica_list(last, other_count)
    proof one_list_throughout(self, first, last, count, here.ranks)
    proof one_list_throughout(other, first, last, other_count, there.ranks)
    if not @has_same_nodes(here.ranks, other, there.ranks) {
      (from, to) = (@nodes_of(here.ranks), other.nodes_of(there.ranks))
      prove from == ours and to == theirs and from != to
      add_below(edit changes, ReplicaChange { first, last, from, to })
    } else {
      prove ours == theirs
    }

    if first == 0 { break }
    last = first - 1
  }

  changes.reverse()
  changes
}

fn Ring.has_ranks(self, ranks: [u32]) -> Bool { ranks.all(rank => rank < @members.size) }

fn Ring.nodes_of(self, ranks: [u32]) -> List<Node> {
  require @has_ranks(ranks)
  claim @are_ranks_of(ranks, result)

  ranks.map(rank => @members[rank].node)
}

// Most lists don't change, so they're compared without copying their nodes.
fn Ring.has_same_nodes(self, ranks: [u32], other: Ring<Node, K>, other_ranks: [u32]) -> Bool {
  require @has_ranks(ranks), other.has_ranks(other_ranks)
  claim result
    == (ranks.size == other_ranks.size
      and every at, rank in ranks { @members[rank].node == other.members[other_ranks[at]].node })

  if ranks.size != other_ranks.size { return false }
  for at, rank in ranks {
    if @members[rank].node != other.members[other_ranks[at]].node { return false }
  }

  true
}
