// Goes through all of a ring's replica lists, from the top hash down.
//
// A fresh walk from each arc could take most of a lap, if it needs a node whose weight is tiny. But
// going backward, each arc's list follows from the last one: the node whose point was just passed
// comes first, and the others keep their order.

part proofs/sweep

import ./points { Point, distance, is_arc_of, is_ascending, is_met_first, is_walk, next_ranks }

// The first few different ranks that a walk meets, if it starts in this arc.
pub type Sweep { pub readonly arc: Size, pub readonly ranks: List<u32> }

// Whether the sweep has the right ranks for its arc, and can still go back to the hash.
pub spec fn Sweep.can_reach(self, points: [Point], hash: u64) -> Bool {
  is_ascending(points)
    and is_walk_from(points, @arc, @ranks)
    and every at, point in points { at < @arc or point.hash >= hash }
}

// Starts in the arc after the last point, from which a walk wraps around to the hash 0.
pub fn Sweep.new(points: [Point], count: Size) -> Sweep {
  claim result.arc == points.size and result.ranks.size <= count
  claim result.ranks.size == count or every point in points { result.ranks.has(point.rank) }
  claim if is_ascending(points) { result.can_reach(points, u64.max_value()) }

  ranks = next_ranks(points, 0, count)
  Sweep { arc: points.size, ranks }
}

// Goes back to the arc that has the hash, and returns the first hash in that arc.
pub fn Sweep.back_to(edit self, points: [Point], hash: u64) -> u64 {
  require @arc <= points.size
  claim result <= hash and @arc <= old @arc and @ranks.size == (old @ranks).size
  claim if (old self).can_reach(points, hash) {
    @can_reach(points, hash) and every each: u64 {
      if result <= each <= hash { is_walk(points, each, @ranks, skipped: 0) }
    }
  }

  // Each point is passed once, however many calls it takes to get around the ring.
  claim put_first.calls.size == old @arc - @arc

  while @arc > 0 and points[@arc - 1].hash >= hash {
    invariant put_first.calls.size == old @arc - @arc
    invariant if (old self).can_reach(points, hash) { @can_reach(points, hash) }

    spec later = @ranks
    put_first(edit @ranks, points[@arc - 1].rank)
    proof if is_walk_from(points, @arc, later) { one_arc_back(points, @arc, later, @ranks) }
    @arc -= 1
  }

  first = if @arc == 0 { 0 } else { points[@arc - 1].hash + 1 }
  prove every each: u64 {
    if @can_reach(points, hash) and first <= each <= hash {
      is_walk(points, each, @ranks, skipped: 0)
    }
  } by {
    arc_gives_walk(points, @arc, each, @ranks)
  }

  first
}

// Moves the rank to the front. If it's new to the list, the last one makes way for it.
fn put_first(edit ranks: List<u32>, rank: u32) {
  claim ranks == with_first(old ranks, rank)

  if ranks.is_empty() { return }
  _ = ranks.remove(ranks.find(rank) else (ranks.size - 1))
  ranks.insert(0, rank)
}
