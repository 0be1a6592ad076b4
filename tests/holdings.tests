import ./fixtures { placed_ring, range, top }
import ./model { Layout, Step, model_after, ring_after }

test "a node holds the ranges whose replicas include it" {
  ring = placed_ring("ABC")
  expect ring.held_by("A", 2) == [range(0, 100), range(201, top)]
  expect ring.held_by("B", 2) == [range(0, 200), range(301, top)]
  expect ring.held_by("C", 2) == [range(101, 300)]
}

test "a node holds everything if the count is larger than the ring" {
  expect placed_ring("ABC").held_by("A", each(9, Int.max_value())) == [range(0, top)]
}

test "a node holds nothing if it isn't on the ring, or the count is 0" {
  expect placed_ring(each("ABC", "")).held_by("D", each(2, 9)).is_empty()
  expect placed_ring("ABC").held_by("A", 0).is_empty()
}

test "a node that loses a collision holds nothing until there's a second copy" {
  expect placed_ring("ABCE").held_by("E", 1).is_empty()
  expect placed_ring("ABCE").held_by("E", 2) == [range(101, 200)]
}

test "a point at 0 holds that one hash, and the second copy of those below the top" {
  expect placed_ring("ABCFG").held_by("F", 1) == [range(0, 0)]
  expect placed_ring("ABCFG").held_by("F", 2) == [range(0, 0), range(301, top)]
}

test "what each node holds matches the model" (layout: Layout, steps: List<Step>) {
  ring = ring_after(layout, steps)
  model = model_after(layout, steps)
  for node in 0..5 {
    for count in 0..=6 {
      held = ring.held_by(node, count)
      expect held == model.held_by(node, count)
      for key in model.probes() {
        expect held.any(each => each.covers(key)) == ring.replicas(key, count).has(node)
      }
    }
  }
}
