// Finds what a node holds.

part of hashring

// A range of hashes, which includes both its ends and never wraps.
pub data HashRange { first: u64, last: u64 }

pub fn HashRange.covers(self, hash: u64) -> Bool { @first <= hash <= @last }

// Returns the ranges of hashes whose `count` replicas include the node. They're in ascending order,
// and don't overlap or touch.
pub fn Ring.held_by(self, node: Node, count: Count) -> List<HashRange> {
  rank = rank_of(@members, node) else return []

  // Each pass handles the hashes from `last` down to the start of its arc.
  var held = List<HashRange>(), sweep = @sweep(count), last = u64.max_value()
  loop {
    first = sweep.back_to(@points, last)
    if sweep.ranks.any(each => each == rank) { add_below(edit held, HashRange { first, last }) }
    if first == 0 { break }
    last = first - 1
  }

  held.reverse()
  held
}

fn Ring.sweep(self, count: Count) -> Sweep { Sweep.new(@points, min(count, @members.size)) }

// Adds to a list in descending order, and extends its lowest range if the new one touches that.
fn add_below(edit ranges: List<HashRange>, range: HashRange) {
  if edit ranges.last() is some(lowest) and touches(range.last, lowest.first) {
    lowest.first = range.first
  } else {
    ranges.push(range)
  }
}

// Whether a range that ends at `last` is followed at once by one that starts at `first`.
fn touches(last: u64, first: u64) -> Bool { last < first and last + 1 == first }
