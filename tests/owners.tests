import hashring { Member, Ring, TooManyPoints }
import ./model { Layout, Node, SmallWeight, Step, by_letter, model_after, own_hash, ring_after }

test "an empty ring has no owners" {
  ring = Ring<Text, u64>.new(own_hash, by_letter)
  expect ring.owner(5) is none and ring.members.is_empty()
}

test "a key belongs to the first point at or after it, and wraps past the last" {
  var ring = Ring<Text, u64>.new(own_hash, by_letter, density: 1)
  ring.set_weight("b", 2)
  ring.set_weight("a", 1)
  expect ring.owner(0) == "a" and ring.owner(100) == "a"
  expect ring.owner(101) == "b" and ring.owner(1200) == "b"
  expect ring.owner(1201) == "a" and ring.owner(u64.max_value()) == "a"
}

test "the least node wins a collision, and the other takes over when it leaves" {
  var ring = Ring<Text, u64>.new(own_hash, by_letter, density: 1)
  for node in each(["ant", "ape"], ["ape", "ant"]) { ring.set_weight(node, 1) }
  ring.set_weight("bee", 1)
  expect ring.owner(50) == "ant"
  expect ring.remove("ant") and not ring.remove("ant")
  expect ring.owner(50) == "ape"
}

test "a weight that asks for too many points is refused, and changes nothing" {
  var ring = Ring<Text, u64>.new(own_hash, by_letter, density: 2)
  ring.set_weight("a", 1)

  // The first would fit if "a" weren't there.
  weight = each(hashring.max_points / 2, Int.max_value())
  expect ring.set_weight("b", weight) fails TooManyPoints {}
  expect ring.members == [Member<Text> { node: "a" }] and ring.owner(150) == "a"
}

test "weights and owners match the model's" (layout: Layout, steps: List<Step>) {
  ring = ring_after(layout, steps)
  model = model_after(layout, steps)
  for node, weight in model.weights { expect ring.weight(node) == weight }
  expect ring.members.map(member => member.node) == model.walk(0).sorted()
  for key in model.probes() { expect ring.owner(key) == model.owner(key) }
}

test "keys move only onto a node that grows, or off one that shrinks" (
  layout: Layout,
  steps: List<Step>,
  node: Node,
  weight: SmallWeight,
) {
  before = ring_after(layout, steps)
  var after = copy before
  after.set_weight(node, weight)
  for key in model_after(layout, steps + [:set_weight(node, 3)]).probes() {
    if after.owner(key) == before.owner(key) { continue }
    expect weight != before.weight(node)
    expect (if weight > before.weight(node) { after.owner(key) } else { before.owner(key) }) == node
  }
}

test "setting an unchanged weight changes no answer" (
  layout: Layout,
  steps: List<Step>,
  node: Node,
) {
  before = ring_after(layout, steps)
  var after = copy before
  after.set_weight(node, before.weight(node))
  expect after.members == before.members and before.changes_to(after, 5, 5).is_empty()
}

test "a ring's history makes no difference" (layout: Layout, steps: List<Step>) {
  ring = ring_after(layout, steps)
  var rebuilt = ring_after(layout, [])
  for member in reverse ring.members { rebuilt.set_weight(member.node, member.weight) }
  for key in model_after(layout, steps).probes() { expect rebuilt.owner(key) == ring.owner(key) }
}
