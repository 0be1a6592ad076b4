import ./fixtures { placed_ring }
import ./model { Layout, Node, SmallCount, Step, model_after, ring_after }

test "only a replica that's down is replaced, and the ring stays as it was" {
  ring = placed_ring("ABCH")
  expect ring.available_replicas(50, 3, []) == ["A", "B", "C"]
  expect ring.available_replicas(50, 3, ["H"]) == ["A", "B", "C"]
  expect ring.available_replicas(50, 3, ["C"]) == ["A", "B", "H"]
  expect ring.replicas(50, 3) == ["A", "B", "C"]
}

test "a count of 1 gives the owner's stand-in" {
  expect placed_ring("ABCH").available_replicas(50, 1, ["A"]) == ["B"]
  expect placed_ring("ABCH").available_replicas(50, 1, ["B", "A"]) == ["C"]
}

test "the list is empty for a count of 0 or an empty ring" {
  down: List<Text> = each([], ["A"], ["B", "A"])
  expect placed_ring("ABCH").available_replicas(50, 0, down).is_empty()
  expect placed_ring("").available_replicas(50, 2, down).is_empty()
}

test "the search for a stand-in wraps past the top" {
  expect placed_ring("ABCH").available_replicas(250, 2, ["H"]) == ["C", "A"]
  expect placed_ring("ABCH").available_replicas_at(401, 1, ["A"]) == ["B"]
}

test "naming a node twice, or one that isn't on the ring, makes no difference" {
  expect placed_ring("ABCH").available_replicas(50, 2, ["E", "B", "B"]) == ["A", "C"]
  expect placed_ring("ABCH").available_replicas(50, 4, ["E", "B", "B"]) == ["A", "C", "H"]
}

test "all the points of a node that's down are skipped" {
  expect placed_ring("ACCH").available_replicas(50, 2, ["C"]) == ["A", "H"]
}

test "when points collide, only the one whose node is down is skipped" {
  ring = placed_ring("ABCHE")
  expect ring.available_replicas(150, 1, ["B"]) == ["E"]
  expect ring.available_replicas(150, 1, ["E"]) == ["B"]
}

test "when points collide and both nodes are down, both are skipped" {
  expect placed_ring("ABCE").available_replicas(150, 2, ["B", "E"]) == ["C", "A"]
}

test "stand-ins come after the replicas that are up" {
  expect placed_ring("ABCH").available_replicas(50, 3, ["A"]) == ["B", "C", "H"]
}

test "the list is shorter if no node can stand in" {
  count = each(3, Int.max_value())
  expect placed_ring("ABCH").available_replicas(50, count, ["C", "A"]) == ["B", "H"]
  expect placed_ring("ABCH").available_replicas(50, count, ["A", "B", "C", "H"]).is_empty()
}

test "available replicas match the model's" (layout: Layout, steps: List<Step>, down: List<Node>) {
  ring = ring_after(layout, steps)
  model = model_after(layout, steps)

  // A long list has every node down, so its shorter starts are tried too.
  for size in [0, 1, 2, 3, down.size] {
    named = down.first_items(size)
    for key in model.probes() {
      for count in 0..=6 {
        expect ring.available_replicas(key, count, named)
          == model.available_replicas(key, count, named)
      }
    }
  }
}

test "the answer is what the ring would give if the down nodes were removed" (
  layout: Layout,
  steps: List<Step>,
  count: SmallCount,
  down: [Node; 2],
) {
  ring = ring_after(layout, steps)
  smaller = ring_after(layout, steps + [:remove(down[0]), :remove(down[1])])
  for key in model_after(layout, steps).probes() {
    expect ring.available_replicas(key, count, down) == smaller.replicas(key, count)
  }
}
