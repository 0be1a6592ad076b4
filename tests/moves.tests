import hashring { DifferentKeyHash, Move }
import ./fixtures { placed_ring, salted_ring, top }
import ./model { Layout, Step, model_after, ring_after }

test "a stretch that crosses the top is reported as two moves" {
  expect placed_ring("B").moves_to(placed_ring("AB")) == [
    Move<Text> { first: 0, last: 100, from: "B", to: "A" },
    Move<Text> { first: 201, last: top, from: "B", to: "A" },
  ]
}

test "the first node gains the whole ring, and the last one loses it" {
  expect placed_ring("").moves_to(placed_ring("A"))
    == [Move<Text> { first: 0, last: top, from: none, to: "A" }]
  expect placed_ring("A").moves_to(placed_ring(""))
    == [Move<Text> { first: 0, last: top, from: "A", to: none }]
  expect placed_ring("").moves_to(placed_ring("")).is_empty()
}

test "a point at either end of the ring takes its own hash" {
  expect placed_ring("ABC").moves_to(placed_ring("ABCFG")) == [
    Move<Text> { first: 0, last: 0, from: "A", to: "F" },
    Move<Text> { first: 301, last: top, from: "A", to: "G" },
  ]
}

test "a node that loses every collision moves nothing" {
  expect placed_ring("BC").moves_to(placed_ring("BCE")).is_empty()
}

test "rings can be compared only if they hash keys with the same function and arguments" {
  ring = salted_ring(1)
  expect ring.moves_to(salted_ring(1)).is_empty()
  expect ring.moves_to(salted_ring(2)) fails DifferentKeyHash {}
  expect ring.moves_to(placed_ring("")) fails DifferentKeyHash {}
}

test "moves cover exactly the keys whose owner differs in the model" (
  layout: Layout,
  steps: List<Step>,
  other_layout: Layout?,
  more_steps: List<Step>,
) {
  before = model_after(layout, steps)
  after = model_after(other_layout else layout, steps + more_steps)
  moves = ring_after(layout, steps).moves_to(ring_after(after.layout, steps + more_steps))

  var keys = before.probes() + after.probes()
  for move in moves {
    keys.extend([move.first -% 1, move.first, move.last, move.last +% 1])
  }

  for key in Set.of(keys) {
    owners = (before.owner(key), after.owner(key))
    reported = moves.filter(move => move.covers(key)).map(move => (move.from, move.to))
    if owners.0 == owners.1 { expect reported.is_empty() } else { expect reported == [owners] }
  }

  for at in 1..moves.size {
    (earlier, later) = (moves[at - 1], moves[at])
    expect earlier.last < later.first
    expect earlier.last + 1 < later.first or (earlier.from, earlier.to) != (later.from, later.to)
  }
}
