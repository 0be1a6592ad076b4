import hashring { Member, RepeatedNode, TooManyPoints }
import random
import ./model { Layout, Step, model_after, ring_after }

test "a list in any order replaces whatever the ring had" (
  layout: Layout,
  earlier: List<Step>,
  steps: List<Step>,
  seed: u8,
) {
  model = model_after(layout, steps)
  var listed = List.filled_by(5, node => Member<Int> { node, weight: model.weights[node] })
  var rng = random.new(seed)
  rng.shuffle(edit listed)

  // A node is removed either by a weight of 0 or by being left out.
  if each(true, false) { listed.retain(member => member.weight > 0) }

  var ring = ring_after(layout, earlier)
  ring.set_members(listed)
  expect ring.members == ring_after(layout, steps).members
  for key in model.probes() { expect ring.owner(key) == model.owner(key) }
}

test "a list that's refused changes nothing" {
  var ring = ring_after(Layout { spread: :anywhere, seed: 0, density: 1 }, [:set_weight(4, 1)])
  one = Member<Int> { node: 1 }
  expect ring.set_members([
    one,
    Member { node: 2 },
    Member { node: 1, weight: each(0, 1, 2) },
  ]) fails RepeatedNode {}
  expect ring.set_members([
    one,
    Member { node: 2, weight: hashring.max_points },
  ]) fails TooManyPoints {}
  expect ring.members == [Member<Int> { node: 4 }] and ring.owner(0) == 4
}

test "a list that repeats a node and asks for too many points is refused for the repeat" {
  var ring = ring_after(Layout { spread: :anywhere, seed: 0, density: 1 }, [:set_weight(4, 1)])
  one = Member<Int> { node: 1 }
  huge = Member<Int> { node: each(0, 1, 2), weight: each(hashring.max_points, Int.max_value()) }
  listed = each([huge, one, one], [one, huge, one], [one, one, huge], [huge, one, huge])
  expect ring.set_members(listed) fails RepeatedNode {}
  expect ring.members == [Member<Int> { node: 4 }] and ring.owner(0) == 4
}
