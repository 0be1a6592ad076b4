// The points on a ring, which are kept in one list in ascending order.
//
// They divide the hashes into arcs. Arc n has the hashes after point n - 1, up to and including
// point n. One more arc runs from the last point to the top, and belongs to the first point.

// One of a node's points, which are numbered from 0.
//
// The order of the fields matters. Points whose hashes collide are ordered by rank, and so by node,
// which keeps the outcome from depending on which node joined first.
pub data Point is Ordered { hash: u64, rank: u32, number: u32 }

pub spec fn is_ascending(points: [Point]) -> Bool {
  every j in 0..points.size {
    every i in 0..j { points[i] <= points[j] }
  }
}

pub spec fn is_arc_of(points: [Point], hash: u64, arc: Int) -> Bool {
  0 <= arc <= points.size and every at, point in points { (point.hash < hash) == (at < arc) }
}

// How far it is from one hash onward around the ring to another.
pub spec fn distance(from: u64, to: u64) -> Int {
  if from <= to { to - from } else { to - from + (1 << 64) }
}

// Whether a walk from the hash meets this point first, apart from those whose ranks it skips.
pub spec fn is_met_first(points: [Point], hash: u64, point: Point, skipped: [u32]) -> Bool {
  points.has(point) and not skipped.has(point.rank) and every other in points {
    near = distance(hash, point.hash)
    far = distance(hash, other.hash)
    skipped.has(other.rank) or near < far or (near == far and point.rank <= other.rank)
  }
}

// Whether each of these ranks is the next different one that a walk from the hash meets, apart from
// the first few, which it skips.
pub spec fn is_walk(points: [Point], hash: u64, ranks: [u32], skipped: Int) -> Bool {
  every at, rank in ranks {
    at < skipped or any point in points {
      point.rank == rank and is_met_first(points, hash, point, ranks[..at])
    }
  }
}

// How many digits a number has in binary, which is 1 + log2(number), rounded down.
pub spec fn binary_digits(number: Int) -> Int {
  claim result >= 0

  if number <= 0 { 0 } else { 1 + binary_digits(number / 2) }
}

// Returns the arc that has the hash.
pub fn arc_of(points: [Point], hash: u64) -> Size {
  claim if is_ascending(points) { is_arc_of(points, hash, result) }
  claim is_before.calls.size <= binary_digits(points.size)

  // The arc is one of low..=low + left. This isn't left to partition_point, since a proof can't
  // count the passes of its loop.
  var low: Size = 0, left: Size = points.size
  while left > 0 {
    // Each step takes one binary digit off what's left.
    invariant is_before.calls.size + binary_digits(left) <= binary_digits(points.size)

    // The points below `low` come before the hash, and those from low + left on don't.
    invariant if is_ascending(points) {
      every at, point in points {
        (at >= low or point.hash < hash) and (at < low + left or point.hash >= hash)
      }
    }

    half = left / 2
    if is_before(points[low + half], hash) { low += left - half }
    left = half
  }

  low
}

// One step of a search. It's a function so that claims can count the steps.
fn is_before(point: Point, hash: u64) -> Bool { point.hash < hash }

// Returns the arc that has the hash, by scanning from an arc that isn't past it. A sweep of the
// whole ring takes linear time this way.
pub fn scan_to_arc(points: [Point], from: Size, hash: u64) -> Size {
  claim if is_ascending(points) and from <= arc_of(points, hash) { result == arc_of(points, hash) }

  var arc = from
  while arc < points.size and points[arc].hash < hash { arc += 1 }
  arc
}

// Returns the last hash in the arc.
pub fn arc_end(points: [Point], arc: Size) -> u64 {
  if arc < points.size { points[arc].hash } else { u64.max_value() }
}

// Returns the rank of the node that the arc belongs to, or none if there are no points.
pub fn arc_rank(points: [Point], arc: Size) -> u32? {
  points.get(if arc < points.size { arc } else { 0 })?.rank
}

// Walks onward from the hash, and returns the first `count` different ranks that it meets. It
// returns fewer if a whole lap doesn't have that many.
//
// The skipped ranks count as met already. They come first in the result, and are part of the count.
pub fn next_ranks(
  points: [Point],
  hash: u64,
  count: Size,
  take skipped: Set<u32> = Set(),
) -> List<u32> {
  spec known = (old skipped).keys()

  claim result.size >= known.size and result[..known.size] == known
  claim if is_ascending(points) { is_walk(points, hash, result, known.size) }
  claim result.size <= max(count, known.size)
  claim result.size >= count or every point in points { result.has(point.rank) }
  claim before meet(met, _) { met.size < count }
  claim meet.calls.size <= points.size
  claim is_before.calls.size <= binary_digits(points.size)

  start = arc_of(points, hash)
  var ranks = skipped
  for step in 0..points.size {
    invariant known.size <= ranks.size <= max(count, known.size)
    invariant ranks.keys()[..known.size] == known
    invariant meet.calls.size <= step
    invariant if is_ascending(points) { is_walk(points, hash, ranks.keys(), known.size) }
    invariant every passed, point in points {
      if start <= passed < start + step or passed < start + step - points.size {
        ranks.has(point.rank)
      }
    }

    if ranks.size >= count { break }
    at = if start + step < points.size { start + step } else { start + step - points.size }
    prove if is_ascending(points) and not ranks.has(points[at].rank) {
      is_met_first(points, hash, points[at], ranks.keys())
    }

    meet(edit ranks, points[at])
  }

  ranks.into_list()
}

// One step of a walk. It's a function so that claims can say when a walk may take another.
fn meet(edit ranks: Set<u32>, point: Point) { ranks.add(point.rank) }
