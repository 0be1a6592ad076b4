// Why a sweep's ranks are those of a fresh walk.
//
// An arc between two points that collide has no hashes, so these describe a walk by the arc that it
// starts in, and not by a hash.

part of sweep

// How many points a walk from the arc passes before the one at this position.
spec fn steps(size: Int, arc: Int, at: Int) -> Int {
  if at >= arc { at - arc } else { at - arc + size }
}

// Whether a walk from the arc meets the point at this position first, or one in the same place with
// the same rank, apart from those whose ranks it skips.
spec fn is_first_from(points: [Point], arc: Int, at: Int, skipped: [u32]) -> Bool {
  0 <= at < points.size and not skipped.has(points[at].rank) and every other_at, other in points {
    skipped.has(other.rank)
      or steps(points.size, arc, at) <= steps(points.size, arc, other_at)
      or (other.hash == points[at].hash and other.rank == points[at].rank)
  }
}

spec fn is_next_from(points: [Point], arc: Int, rank: u32, skipped: [u32]) -> Bool {
  any at, point in points {
    point.rank == rank and is_first_from(points, arc, at, skipped)
  }
}

spec fn is_walk_from(points: [Point], arc: Int, ranks: [u32]) -> Bool {
  opaque
  every at, rank in ranks { is_next_from(points, arc, rank, ranks[..at]) }
}

spec fn with_first(ranks: [u32], rank: u32) -> [u32] {
  if ranks.is_empty() {
    []
  } else {
    [rank] + ranks.without(ranks.find(rank) else (ranks.size - 1))
  }
}

proof fn arc_gives_walk(points: [Point], arc: Int, hash: u64, ranks: [u32]) {
  require is_ascending(points), is_arc_of(points, hash, arc), is_walk_from(points, arc, ranks)
  claim is_walk(points, hash, ranks, skipped: 0)
}

proof fn one_arc_back(points: [Point], arc: Int, later: [u32], ranks: [u32]) {
  require 0 < arc <= points.size, is_walk_from(points, arc, later)
  require ranks == with_first(later, points[arc - 1].rank)
  claim is_walk_from(points, arc - 1, ranks)

  // The point that was just passed is the first that the new walk meets.
  prove is_first_from(points, arc - 1, arc - 1, ranks[..0])

  // Each other rank is met at the same point as before, since that one is skipped from then on.
  passed = points[arc - 1].rank
  gap = later.find(passed) else (later.size - 1)
  prove every at in 1..ranks.size { is_next_from(points, arc - 1, ranks[at], ranks[..at]) } by {
    was_at = if at <= gap { at - 1 } else { at }
    prove ranks[at] == later[was_at] and ranks[at] != passed
  }
}
