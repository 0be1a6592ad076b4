import hashring { DifferentKeyHash, Move, Ring }
import ./model { Layout, Step, by_letter, model_after, own_hash, ring_after }

const top = u64.max_value()

fn ring_of(nodes: [Str]) -> Ring<Text, u64> {
  var ring = Ring<Text, u64>.new(own_hash, by_letter, density: 1)
  for node in nodes { ring.set_weight(node, 1) }
  ring
}

test "a stretch that crosses the top is reported as two moves" {
  expect ring_of(["b"]).moves_to(ring_of(["a", "b"])) == [
    Move<Text> { first: 0, last: 100, from: "b", to: "a" },
    Move<Text> { first: 201, last: top, from: "b", to: "a" },
  ]
}

test "the first node gains the whole ring, and the last one loses it" {
  expect ring_of([]).moves_to(ring_of(["a"]))
    == [Move<Text> { first: 0, last: top, from: none, to: "a" }]
  expect ring_of(["a"]).moves_to(ring_of([]))
    == [Move<Text> { first: 0, last: top, from: "a", to: none }]
  expect ring_of([]).moves_to(ring_of([])).is_empty()
}

test "a node that loses every collision moves nothing" {
  expect ring_of(["ant", "bee"]).moves_to(ring_of(["ant", "ape", "bee"])).is_empty()
}

fn salted(key: u64, salt: u64) -> u64 { key ^ salt }

test "rings can be compared only if they hash keys with the same function and arguments" {
  ring = Ring<Text, u64>.new(salted(_, 1), by_letter)
  expect ring.moves_to(Ring<Text, u64>.new(salted(_, 1), by_letter)).is_empty()
  expect ring.moves_to(Ring<Text, u64>.new(salted(_, 2), by_letter)) fails DifferentKeyHash {}
  expect ring.moves_to(ring_of([])) fails DifferentKeyHash {}
}

test "moves cover exactly the keys whose owner differs in the model" (
  layout: Layout,
  steps: List<Step>,
  other_layout: Layout?,
  more_steps: List<Step>,
) {
  before = model_after(layout, steps)
  after = model_after(other_layout else layout, steps + more_steps)
  moves = ring_after(layout, steps).moves_to(ring_after(after.layout, steps + more_steps))

  var keys = before.probes() + after.probes()
  for move in moves {
    keys.extend([move.first -% 1, move.first, move.last, move.last +% 1])
  }

  for key in Set.of(keys) {
    owners = (before.owner(key), after.owner(key))
    reported = moves.filter(move => move.covers(key)).map(move => (move.from, move.to))
    if owners.0 == owners.1 { expect reported.is_empty() } else { expect reported == [owners] }
  }

  for at in 1..moves.size {
    (earlier, later) = (moves[at - 1], moves[at])
    expect earlier.last < later.first
    expect earlier.last + 1 < later.first or (earlier.from, earlier.to) != (later.from, later.to)
  }
}
