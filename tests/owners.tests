import hashring { Member, Ring, TooManyPoints }
import ./fixtures { own_hash, placed, placed_ring, top }
import ./model { Layout, Node, SmallWeight, Step, model_after, ring_after }

test "an empty ring has no owners" {
  ring = Ring<Text, u64>.new(own_hash, placed)
  expect ring.owner(5) is none and ring.members.is_empty()
}

test "a key belongs to the first point at or after it, and wraps past the last" {
  var ring = placed_ring("")
  ring.set_weight("B", 2)
  ring.set_weight("A", 1)
  expect ring.owner(0) == "A" and ring.owner(100) == "A"
  expect ring.owner(101) == "B" and ring.owner(1200) == "B"
  expect ring.owner(1201) == "A" and ring.owner(top) == "A"
}

test "the least node wins a collision, and the other takes over when it leaves" {
  var ring = placed_ring(each("BEC", "EBC"))
  expect ring.owner(150) == "B"
  expect ring.remove("B") and not ring.remove("B")
  expect ring.owner(150) == "E"
}

test "a weight that asks for too many points is refused, and changes nothing" {
  var ring = Ring<Text, u64>.new(own_hash, placed, density: 2)
  ring.set_weight("B", 1)

  // The first would fit if "B" weren't there.
  weight = each(hashring.max_points / 2, Int.max_value())
  expect ring.set_weight("C", weight) fails TooManyPoints {}
  expect ring.members == [Member<Text> { node: "B" }] and ring.owner(250) == "B"
}

test "weights and owners match the model's" (layout: Layout, steps: List<Step>) {
  ring = ring_after(layout, steps)
  model = model_after(layout, steps)
  for node, weight in model.weights { expect ring.weight(node) == weight }
  expect ring.members.map(member => member.node) == model.walk(0).sorted()
  for key in model.probes() { expect ring.owner(key) == model.owner(key) }
}

test "keys move only onto a node that grows, or off one that shrinks" (
  layout: Layout,
  steps: List<Step>,
  node: Node,
  weight: SmallWeight,
) {
  before = ring_after(layout, steps)
  var after = copy before
  after.set_weight(node, weight)
  for key in model_after(layout, steps + [:set_weight(node, 3)]).probes() {
    if after.owner(key) == before.owner(key) { continue }
    expect weight != before.weight(node)
    expect (if weight > before.weight(node) { after.owner(key) } else { before.owner(key) }) == node
  }
}

test "setting an unchanged weight changes no answer" (
  layout: Layout,
  steps: List<Step>,
  node: Node,
) {
  before = ring_after(layout, steps)
  var after = copy before
  after.set_weight(node, before.weight(node))
  expect after.members == before.members and before.changes_to(after, 5, 5).is_empty()
}

test "a ring's history makes no difference" (layout: Layout, steps: List<Step>) {
  ring = ring_after(layout, steps)
  var rebuilt = ring_after(layout, [])
  for member in reverse ring.members { rebuilt.set_weight(member.node, member.weight) }
  for key in model_after(layout, steps).probes() { expect rebuilt.owner(key) == ring.owner(key) }
}
