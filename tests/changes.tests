import hashring { DifferentKeyHash, ReplicaChange }
import ./fixtures { placed_ring, salted_ring, top }
import ./model { Layout, SmallCount, Step, model_after, ring_after }

// Each letter is a node.
fn change(first: u64, last: u64, from: Str, to: Str) -> ReplicaChange<Text> {
  ReplicaChange { first, last, from: from.chars.map(c => "{c}"), to: to.chars.map(c => "{c}") }
}

test "a node that joins changes the lists of the hashes before its point" {
  expect placed_ring("ABC").changes_to(placed_ring("ABCD"), 2, 2)
    == [change(101, 200, "BC", "BD"), change(201, 250, "CA", "DC")]
}

test "a stretch that crosses the top is reported as two changes" {
  expect placed_ring("ABC").changes_to(placed_ring("AC"), 2, 2)
    == [change(0, 100, "AB", "AC"), change(101, 200, "BC", "CA"), change(301, top, "AB", "AC")]
}

test "a change of order alone is a difference" {
  expect placed_ring("ABC").changes_to(placed_ring("ABCC"), 3, 3) == [
    change(0, 100, "ABC", "ACB"),
    change(101, 150, "BCA", "CBA"),
    change(301, top, "ABC", "ACB"),
  ]
}

test "a node that loses a collision changes a list, and no owner" {
  (before, after) = (placed_ring("ABC"), placed_ring("ABCE"))
  expect before.moves_to(after).is_empty()
  expect before.changes_to(after, 2, 2) == [change(101, 200, "BC", "BE")]
}

test "an empty ring and a count of 0 both have empty lists" {
  expect placed_ring("").changes_to(placed_ring("A"), 2, 2) == [change(0, top, "", "A")]
  expect placed_ring("A").changes_to(placed_ring("A"), Int.max_value(), 0)
    == [change(0, top, "A", "")]
  expect placed_ring("").changes_to(placed_ring("ABC"), 2, 0).is_empty()
}

test "a change that would leave no copy is still reported" {
  (before, after) = (placed_ring("ABC"), placed_ring(""))
  expect before.changes_to(after, 1, 1) == [
    change(0, 100, "A", ""),
    change(101, 200, "B", ""),
    change(201, 300, "C", ""),
    change(301, top, "A", ""),
  ]

  expect before.moves_to(after)
      .map(move => (move.first, move.last, move.from else "", move.to is none))
    == [(0, 100, "A", true), (101, 200, "B", true), (201, 300, "C", true), (301, top, "A", true)]
}

test "lists can be compared only if the rings hash keys alike" {
  ring = salted_ring(1)
  count = each(0, 2)
  expect ring.changes_to(salted_ring(1), count, count).is_empty()
  expect ring.changes_to(salted_ring(2), count, count) fails DifferentKeyHash {}
  expect ring.changes_to(placed_ring("A"), count, count) fails DifferentKeyHash {}
}

test "changes match the model's" (
  layout: Layout,
  steps: List<Step>,
  other_layout: Layout?,
  more_steps: List<Step>,
  count: SmallCount,
  other_count: SmallCount?,
) {
  old_model = model_after(layout, steps)
  new_model = model_after(other_layout else layout, steps + more_steps)
  (before, after) = (ring_after(layout, steps), ring_after(new_model.layout, steps + more_steps))
  new_count = other_count else count
  changes = before.changes_to(after, count, new_count)
  expect changes == old_model.changes_to(new_model, count, new_count)

  for key in old_model.probes() + new_model.probes() {
    lists = (before.replicas(key, count), after.replicas(key, new_count))
    reported = changes.filter(each => each.covers(key)).map(each => (each.from, each.to))
    if lists.0 == lists.1 { expect reported.is_empty() } else { expect reported == [lists] }
  }

  // With one copy of each key, the changes are the moves.
  expect before.changes_to(after, 1, 1)
      .map(one => (one.first, one.last, one.from.first(), one.to.first()))
    == before.moves_to(after).map(move => (move.first, move.last, move.from, move.to))
}
