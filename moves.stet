// Compares two rings.

part of hashring

// A range of hashes whose owner changes. It includes both its ends, and never wraps: a stretch that
// crosses the top of the ring is reported as two moves. An owner is none if its ring is empty.
pub data Move<Node> { first: u64, last: u64, from: Node?, to: Node? }

pub fn Move.covers(self, hash: u64) -> Bool { @first <= hash <= @last }

Move<Node: Equal> is Joinable {
  fn bounds(self) -> HashRange { HashRange { first: @first, last: @last } }
  fn set_bounds(edit self, bounds: HashRange) { (@first, @last) = (bounds.first, bounds.last) }
  fn names_same_nodes(self, other: Self) -> Bool { @from == other.from and @to == other.to }
}

// A key may have a different hash on each of two rings, so no ranges could say which keys move.
pub data DifferentKeyHash {}

DifferentKeyHash is Shown {
  fn text(self) -> Text { "the two rings don't hash keys with the same function" }
}

// Returns the ranges of hashes that have a different owner on the other ring. They're in ascending
// order and don't overlap, and two that touch have different owners.
pub fn Ring.moves_to(self, other: Ring<Node, K>) -> List<Move<Node>> fails DifferentKeyHash {
  claim fails == (@hash_key != other.hash_key)
  claim if succeeds {
    is_tidy_list(result) and every move in result { is_true_move(self, other, move) }
  }

  claim if succeeds {
    every hash: u64 {
      result.any(move => move.covers(hash)) == (@owner_at(hash) != other.owner_at(hash))
    }
  }

  if @hash_key != other.hash_key { fail DifferentKeyHash {} }

  // Each pass handles the hashes from `first` up to the next point of either ring. They all have
  // the same owner on this ring, and the same owner on the other.
  var moves = List<Move<Node>>(), first: u64 = 0, here: Size = 0, there: Size = 0
  loop {
    invariant here <= arc_of(@points, first) and there <= arc_of(other.points, first)
    invariant is_tidy_list(moves)
    invariant every move in moves { move.last < first and is_true_move(self, other, move) }
    invariant every hash: u64 {
      if hash < first and @owner_at(hash) != other.owner_at(hash) { any_covers(moves, hash) }
    }

    decreases u64.max_value() - first

    here = scan_to_arc(@points, here, first)
    there = scan_to_arc(other.points, there, first)
    last = min(arc_end(@points, here), arc_end(other.points, there))
    from = @arc_owner(here)
    to = other.arc_owner(there)
    prove every hash: u64 {
      if first <= hash <= last { @owner_at(hash) == from and other.owner_at(hash) == to }
    }

    if from != to { add_above(edit moves, Move { first, last, from, to }) }
    if last == u64.max_value() { return moves }
    first = last + 1
  }
}
