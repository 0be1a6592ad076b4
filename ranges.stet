// Builds the lists of ranges that the ring reports, joining each range to its neighbor if it can.

part of hashring

// A range of hashes, which includes both its ends and never wraps.
pub data HashRange { first: u64, last: u64 }

pub fn HashRange.covers(self, hash: u64) -> Bool { @first <= hash <= @last }

// Any kind of range: a HashRange, a Move, a ReplicaChange or a Fetch.
trait Joinable {
  bounds(self) -> HashRange
  set_bounds(edit self, bounds: HashRange)
  names_same_nodes(self, other: Self) -> Bool
}

HashRange is Joinable {
  fn bounds(self) -> HashRange { self }
  fn set_bounds(edit self, bounds: HashRange) { self = bounds }
  fn names_same_nodes(self, _other: Self) -> Bool { true }
}

// Adds a range to the end of a list that's in ascending order.
fn add_above<Range: Joinable + Owned>(edit ranges: List<Range>, take range: Range) {
  if edit ranges.last() is some(highest) and can_join(highest, range) {
    highest.set_bounds(HashRange { first: highest.bounds().first, last: range.bounds().last })
  } else {
    ranges.push(range)
  }
}

// Adds a range to the end of a list that's in descending order.
fn add_below<Range: Joinable + Owned>(edit ranges: List<Range>, take range: Range) {
  if edit ranges.last() is some(lowest) and can_join(range, lowest) {
    lowest.set_bounds(HashRange { first: range.bounds().first, last: lowest.bounds().last })
  } else {
    ranges.push(range)
  }
}

// Whether the higher range starts just after the lower one ends, and names the same nodes.
fn can_join<Range: Joinable>(lower: Range, higher: Range) -> Bool {
  (end, start) = (lower.bounds().last, higher.bounds().first)
  end < start and end + 1 == start and lower.names_same_nodes(higher)
}
