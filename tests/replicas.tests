import hashring { Ring }
import ./model { Layout, Node, Step, by_letter, model_after, own_hash, ring_after }

test "replicas go onward around the ring, and skip a node that's already listed" {
  var ring = Ring<Text, u64>.new(own_hash, by_letter, density: 1)
  expect ring.replicas(0, 3).is_empty()

  // The points are a at 100, b at 200, c at 300, and b again at 1200.
  ring.set_weight("a", 1)
  ring.set_weight("b", 2)
  ring.set_weight("c", 1)
  expect ring.replicas(150, 3) == ["b", "c", "a"]
  expect ring.replicas(301, 2) == ["b", "a"]
  expect ring.replicas(301, Int.max_value()) == ["b", "a", "c"]
  expect ring.replicas(301, 0).is_empty()
}

test "replicas match the model's" (layout: Layout, steps: List<Step>) {
  ring = ring_after(layout, steps)
  model = model_after(layout, steps)
  for key in model.probes() {
    walk = model.walk(key)
    for count in 0..=6 { expect ring.replicas(key, count) == walk.first_items(count) }
  }
}

test "when a node leaves, the other replicas keep their order" (
  layout: Layout,
  steps: List<Step>,
  node: Node,
) {
  before = ring_after(layout, steps)
  after = ring_after(layout, steps + [:remove(node)])
  for key in model_after(layout, steps).probes() {
    expect after.replicas(key, 5) == before.replicas(key, 5).filter(other => other != node)
  }
}
