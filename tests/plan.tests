import hashring { DifferentKeyHash, Fetch, HashRange, Ring, Work }
import ./model {
  Layout, Node, SmallCount, SmallWeight, Step, by_letter, model_after, placed_ring, ring_after,
}

const top = u64.max_value()

// Each letter is a node.
fn fetch(first: u64, last: u64, sources: Str) -> Fetch<Text> {
  Fetch { first, last, sources: sources.chars.map(c => "{c}") }
}

fn range(first: u64, last: u64) -> HashRange { HashRange { first, last } }

// Carries out the plan in the order given, for a key that starts on these nodes, and expects every
// source to have the key when it's fetched. Returns the nodes that end with it.
fn holders_after<N: Key + Copy + Owned>(plan: [Work<N>], key: u64, had: [N]) -> Set<N> {
  var holders = Set.of(had)
  for work in plan {
    for fetched in work.fetches.filter(each => each.covers(key)) {
      expect fetched.sources.all(source => holders.has(source))
      expect holders.add(work.node)
      expect Set.of(fetched.sources) == Set.of(had)
    }

    if work.drops.any(each => each.covers(key)) { expect holders.swap_remove(work.node) }
  }

  holders
}

test "a key's only copy survives a join" {
  plan = placed_ring("ABC").plan_to(placed_ring("ABCD"), 1, 1)
  expect holders_after(plan, 225, ["C"]).keys() == ["D"]
}

test "a node that joins fetches what the others drop" {
  expect placed_ring("ABC").plan_to(placed_ring("ABCD"), 2, 2) == [
    Work<Text> { node: "A", drops: [range(201, 250)] },
    Work<Text> { node: "C", drops: [range(101, 200)] },
    Work<Text> { node: "D", fetches: [fetch(101, 200, "BC"), fetch(201, 250, "CA")] },
  ]
}

test "a node that leaves drops all that it held, and is the last source" {
  expect placed_ring("ABC").plan_to(placed_ring("AC"), 2, 2) == [
    Work<Text> { node: "A", fetches: [fetch(101, 200, "CB")] },
    Work<Text> { node: "B", drops: [range(0, 200), range(301, top)] },
    Work<Text> { node: "C", fetches: [fetch(0, 100, "AB"), fetch(301, top, "AB")] },
  ]
}

test "going from two copies to three drops nothing" {
  expect placed_ring("ABC").plan_to(placed_ring("ABC"), 2, 3) == [
    Work<Text> { node: "A", fetches: [fetch(101, 200, "BC")] },
    Work<Text> { node: "B", fetches: [fetch(201, 300, "CA")] },
    Work<Text> { node: "C", fetches: [fetch(0, 100, "AB"), fetch(301, top, "AB")] },
  ]
}

test "a change of order alone makes no work" {
  expect placed_ring("ABC").plan_to(placed_ring("ABCC"), 3, 3).is_empty()
}

test "a node that loses a collision still fetches" {
  expect placed_ring("ABC").plan_to(placed_ring("ABCE"), 2, 2) == [
    Work<Text> { node: "C", drops: [range(101, 200)] },
    Work<Text> { node: "E", fetches: [fetch(101, 200, "BC")] },
  ]
}

test "the first node has no sources, and the last drops everything" {
  expect placed_ring("").plan_to(placed_ring("A"), 2, 2)
    == [Work<Text> { node: "A", fetches: [fetch(0, top, "")] }]
  expect placed_ring("A").plan_to(placed_ring(""), 2, 2)
    == [Work<Text> { node: "A", drops: [range(0, top)] }]
}

// The old lists are [A, B] and [B, A], and B has left.
test "fetches are joined if their sources match, though their old lists don't" {
  expect placed_ring("AB").plan_to(placed_ring("AC"), 2, 2) == [
    Work<Text> { node: "B", drops: [range(0, top)] },
    Work<Text> { node: "C", fetches: [fetch(0, top, "AB")] },
  ]
}

fn salted(key: u64, salt: u64) -> u64 { key ^ salt }

test "there's no plan between rings that hash keys differently" {
  ring = Ring<Text, u64>.new(salted(_, 1), by_letter)
  expect ring.plan_to(Ring<Text, u64>.new(salted(_, 1), by_letter), 2, 2).is_empty()
  expect ring.plan_to(Ring<Text, u64>.new(salted(_, 2), by_letter), 2, 2) fails DifferentKeyHash {}
  expect ring.plan_to(placed_ring("A"), 2, 2) fails DifferentKeyHash {}
}

test "the plan matches the model's, and leaves each node with what it should hold" (
  layout: Layout,
  steps: List<Step>,
  other_layout: Layout?,
  more_steps: List<Step>,
  count: SmallCount,
  other_count: SmallCount?,
) {
  old_model = model_after(layout, steps)
  new_model = model_after(other_layout else layout, steps + more_steps)
  (before, after) = (ring_after(layout, steps), ring_after(new_model.layout, steps + more_steps))
  new_count = other_count else count
  plan = before.plan_to(after, count, new_count)
  expect plan == old_model.plan_to(new_model, count, new_count)

  for key in old_model.probes() + new_model.probes() {
    expect holders_after(plan, key, before.replicas(key, count))
      == Set.of(after.replicas(key, new_count))
  }
}

test "only a node that grows fetches, and only one that shrinks drops" (
  layout: Layout,
  steps: List<Step>,
  node: Node,
  weight: SmallWeight,
  count: SmallCount,
) {
  before = ring_after(layout, steps)
  after = ring_after(layout, steps + [:set_weight(node, weight)])
  for work in before.plan_to(after, count, count).filter(each => each.node != node) {
    if weight >= before.weight(node) { expect work.fetches.is_empty() }
    if weight <= before.weight(node) { expect work.drops.is_empty() }
  }
}
