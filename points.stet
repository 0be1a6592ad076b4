// The points on a ring, which are kept in one list in ascending order.

// One of a node's points, which are numbered from 0.
//
// The order of the fields matters. Points whose hashes collide are ordered by rank, and so by node,
// which keeps the outcome from depending on which node joined first.
pub data Point is Ordered { hash: u64, rank: u32, number: u32 }

// Returns the position of the first point at or after the hash, wrapping past the last point.
pub fn next_point(points: [Point], hash: u64) -> Size? {
  if points.is_empty() { return none }
  at = points.partition_point(point => point.hash < hash)
  if at == points.size { 0 } else { at }
}

// Walks onward from the hash, and returns the first `count` different ranks that it meets. It
// returns fewer if a whole lap doesn't have that many.
pub fn next_ranks(points: [Point], hash: u64, count: Size) -> List<u32> {
  start = next_point(points, hash) else return []
  var ranks = Set<u32>()
  for step in 0..points.size {
    if ranks.size == count { break }
    at = if start + step < points.size { start + step } else { start + step - points.size }
    ranks.add(points[at].rank)
  }

  ranks.into_list()
}
