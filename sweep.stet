// Goes through all of a ring's replica lists, from the top hash down.
//
// A fresh walk from each arc could take most of a lap, if it needs a node whose weight is tiny. But
// going backward, each arc's list follows from the last one: the node whose point was just passed
// comes first, and the others keep their order.

import ./points { Point, next_ranks }

// The first few different ranks that a walk meets, if it starts in this arc.
pub type Sweep { pub readonly arc: Size, pub readonly ranks: List<u32> }

// Starts in the arc after the last point, from which a walk wraps around to the hash 0.
pub fn Sweep.new(points: [Point], count: Size) -> Sweep {
  Sweep { arc: points.size, ranks: next_ranks(points, 0, count) }
}

// Goes back to the arc that has the hash, and returns the first hash in that arc.
pub fn Sweep.back_to(edit self, points: [Point], hash: u64) -> u64 {
  while @arc > 0 {
    point = points[@arc - 1]
    if point.hash < hash { return point.hash + 1 }
    put_first(edit @ranks, point.rank)
    @arc -= 1
  }

  0
}

// Moves the rank to the front. If it's new to the list, the last one makes way for it.
fn put_first(edit ranks: List<u32>, rank: u32) {
  if ranks.is_empty() { return }
  _ = ranks.remove(ranks.find(rank) else (ranks.size - 1))
  ranks.insert(0, rank)
}
