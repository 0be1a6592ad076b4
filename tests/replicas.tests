import ./fixtures { placed_ring, top }
import ./model { Layout, Node, Step, model_after, ring_after }

test "replicas go onward around the ring, and skip a node that's already listed" {
  expect placed_ring("").replicas(0, 3).is_empty()

  // The points are A at 100, B at 200, C at 300, and B again at 1200.
  ring = placed_ring("ABBC")
  expect ring.replicas(150, 3) == ["B", "C", "A"]
  expect ring.replicas(301, 2) == ["B", "A"]
  expect ring.replicas(301, Int.max_value()) == ["B", "A", "C"]
  expect ring.replicas(301, 0).is_empty()
}

test "the top key's replicas wrap from a point at the top to one at 0" {
  expect placed_ring("ABCFG").replicas(top, 3) == ["G", "F", "A"]
}

test "replicas match the model's" (layout: Layout, steps: List<Step>) {
  ring = ring_after(layout, steps)
  model = model_after(layout, steps)
  for key in model.probes() {
    walk = model.walk(key)
    for count in 0..=6 { expect ring.replicas(key, count) == walk.first_items(count) }
  }
}

test "when a node leaves, the other replicas keep their order" (
  layout: Layout,
  steps: List<Step>,
  node: Node,
) {
  before = ring_after(layout, steps)
  after = ring_after(layout, steps + [:remove(node)])
  for key in model_after(layout, steps).probes() {
    expect after.replicas(key, 5) == before.replicas(key, 5).filter(other => other != node)
  }
}
