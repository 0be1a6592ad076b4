// Finds what a node holds.

part of hashring

// Returns the ranges of hashes whose `count` replicas include the node. They're in ascending order,
// and don't overlap or touch.
pub fn Ring.held_by(self, node: Node, count: Count) -> List<HashRange> {
  claim is_tidy_list(result)
  claim every hash: u64 {
    any_covers(result, hash) == @replica_list(hash, count).has(node)
  }

  // It walks at most one lap to start with, and then passes each point at most once.
  claim points.meet.calls.size <= @points.size
  claim sweep.put_first.calls.size <= @points.size

  rank = rank_of(@members, node) else return []

  // Each pass handles the hashes from `last` down to the start of its arc.
  var held = List<HashRange>(), here = @start_sweep(count), last = u64.max_value()
  loop {
    invariant @is_sweep(here, count, last)
    invariant sweep.put_first.calls.size == @points.size - here.arc
    invariant every range in held { last < range.first <= range.last }
    invariant every at in 1..held.size { precedes(held[at], held[at - 1]) }
    invariant every hash: u64 {
      if hash > last {
        any_covers(held, hash) == @replica_list(hash, count).has(node)
      }
    }

    decreases last

    first = here.back_to(@points, last)
    prove every hash: u64 {
      if first <= hash <= last {
        @replica_list(hash, count).has(node) == here.ranks.any(each => each == rank)
      }
    } by {
      walk_gives_list(self, hash, count, here.ranks)
    }

    if here.ranks.any(each => each == rank) { add_below(edit held, HashRange { first, last }) }
    if first == 0 { break }
    last = first - 1
  }

  held.reverse()
  held
}
