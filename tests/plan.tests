import hashring { DifferentKeyHash, Fetch, Move, NoCopyLeft, Plan, Work }
import ./fixtures { placed_ring, range, salted_ring, top }
import ./model { Layout, Node, SmallCount, SmallWeight, Step, model_after, ring_after }

// Each letter is a node.
fn fetch(first: u64, last: u64, sources: Str) -> Fetch<Text> {
  Fetch { first, last, sources: sources.chars.map(c => "{c}") }
}

fn work<Range: Copy + Owned>(node: Str, ranges: [Range]) -> Work<Text, Range> {
  Work { node, ranges: copy ranges }
}

// Carries out the plan in the order given, for a key that starts on these nodes, and expects every
// source to have the key when it's fetched. Returns the nodes that end with it.
fn holders_after<N: Key + Copy + Owned>(plan: Plan<N>, key: u64, had: [N]) -> Set<N> {
  var holders = Set.of(had)
  for fetcher in plan.fetches {
    for fetched in fetcher.ranges.filter(each => each.covers(key)) {
      expect fetched.sources.all(source => holders.has(source))
      expect holders.add(fetcher.node)
      expect Set.of(fetched.sources) == Set.of(had)
    }
  }

  for dropper in plan.drops {
    if dropper.ranges.any(each => each.covers(key)) { expect holders.swap_remove(dropper.node) }
  }

  holders
}

test "a key's only copy survives a join" {
  plan = placed_ring("ABC").plan_to(placed_ring("ABCD"), 1, 1)
  expect plan == Plan<Text> {
    fetches: [work("D", [fetch(201, 250, "C")])],
    drops: [work("C", [range(201, 250)])],
  }

  expect holders_after(plan, 225, ["C"]).keys() == ["D"]
}

test "a node that fetches and drops is in both stages" {
  expect placed_ring("ABC").plan_to(placed_ring("ABCCD"), 1, 1) == Plan<Text> {
    fetches: [work("C", [fetch(101, 150, "B")]), work("D", [fetch(201, 250, "C")])],
    drops: [work("B", [range(101, 150)]), work("C", [range(201, 250)])],
  }
}

test "a node that replaces all the others fetches everything before they drop it" {
  expect placed_ring("ABC").plan_to(placed_ring("D"), 1, 1) == Plan<Text> {
    fetches: [
      work("D", [
        fetch(0, 100, "A"),
        fetch(101, 200, "B"),
        fetch(201, 300, "C"),
        fetch(301, top, "A"),
      ]),
    ],
    drops: [
      work("A", [range(0, 100), range(301, top)]),
      work("B", [range(101, 200)]),
      work("C", [range(201, 300)]),
    ],
  }
}

test "a node that joins fetches what the others drop" {
  expect placed_ring("ABC").plan_to(placed_ring("ABCD"), 2, 2) == Plan<Text> {
    fetches: [work("D", [fetch(101, 200, "BC"), fetch(201, 250, "CA")])],
    drops: [work("A", [range(201, 250)]), work("C", [range(101, 200)])],
  }
}

test "a node that leaves drops all that it held, and is the last source" {
  expect placed_ring("ABC").plan_to(placed_ring("AC"), 2, 2) == Plan<Text> {
    fetches: [
      work("A", [fetch(101, 200, "CB")]),
      work("C", [fetch(0, 100, "AB"), fetch(301, top, "AB")]),
    ],
    drops: [work("B", [range(0, 200), range(301, top)])],
  }
}

test "going from two copies to three drops nothing" {
  expect placed_ring("ABC").plan_to(placed_ring("ABC"), 2, 3) == Plan<Text> {
    fetches: [
      work("A", [fetch(101, 200, "BC")]),
      work("B", [fetch(201, 300, "CA")]),
      work("C", [fetch(0, 100, "AB"), fetch(301, top, "AB")]),
    ],
  }
}

test "going from three copies to two fetches nothing" {
  expect placed_ring("ABC").plan_to(placed_ring("ABC"), 3, 2) == Plan<Text> {
    drops: [
      work("A", [range(101, 200)]),
      work("B", [range(201, 300)]),
      work("C", [range(0, 100), range(301, top)]),
    ],
  }
}

test "going from no copies to one fetches from no sources" {
  expect placed_ring("ABC").plan_to(placed_ring("ABC"), 0, 1) == Plan<Text> {
    fetches: [
      work("A", [fetch(0, 100, ""), fetch(301, top, "")]),
      work("B", [fetch(101, 200, "")]),
      work("C", [fetch(201, 300, "")]),
    ],
  }
}

test "a node that loses weight drops just the range of the point that it lost" {
  before = placed_ring("ABCC")
  var after = copy before
  after.set_weight("C", 1)
  expect before.moves_to(after) == [Move<Text> { first: 101, last: 150, from: "C", to: "B" }]
  expect before.plan_to(after, 1, 1) == Plan<Text> {
    fetches: [work("B", [fetch(101, 150, "C")])],
    drops: [work("C", [range(101, 150)])],
  }
}

test "when the winner of a collision leaves, the loser fetches its range" {
  before = placed_ring("ABCE")
  var after = copy before
  after.remove("B")
  expect before.moves_to(after) == [Move<Text> { first: 101, last: 200, from: "B", to: "E" }]
  expect before.plan_to(after, 1, 1) == Plan<Text> {
    fetches: [work("E", [fetch(101, 200, "B")])],
    drops: [work("B", [range(101, 200)])],
  }
}

test "sources that have left come last, in the order that they had" {
  expect placed_ring("ABC").plan_to(placed_ring("CD"), 3, 3) == Plan<Text> {
    fetches: [work("D", [fetch(0, 100, "CAB"), fetch(101, 200, "CBA"), fetch(201, top, "CAB")])],
    drops: [work("A", [range(0, top)]), work("B", [range(0, top)])],
  }
}

test "a change of order alone makes no work" {
  expect placed_ring("ABC").plan_to(placed_ring("ABCC"), 3, 3) == Plan<Text> {}
}

test "a node that loses a collision still fetches" {
  expect placed_ring("ABC").plan_to(placed_ring("ABCE"), 2, 2) == Plan<Text> {
    fetches: [work("E", [fetch(101, 200, "BC")])],
    drops: [work("C", [range(101, 200)])],
  }
}

test "the first node has no sources" {
  expect placed_ring("").plan_to(placed_ring("A"), 2, 2)
    == Plan<Text> { fetches: [work("A", [fetch(0, top, "")])] }
}

test "a plan that would leave no copy is refused" {
  before = placed_ring(each("A", "ABC"))
  expect before.plan_to(placed_ring(""), 2, 2) fails NoCopyLeft {}
  expect before.plan_to(before, 2, 0) fails NoCopyLeft {}
}

test "a plan isn't refused if there were no copies to start with" {
  expect placed_ring("").plan_to(placed_ring(""), 2, 2) == Plan<Text> {}
  expect placed_ring("ABC").plan_to(placed_ring(""), 0, 2) == Plan<Text> {}
}

// The old lists are [A, B] and [B, A], and B has left.
test "fetches are joined if their sources match, though their old lists don't" {
  expect placed_ring("AB").plan_to(placed_ring("AC"), 2, 2) == Plan<Text> {
    fetches: [work("C", [fetch(0, top, "AB")])],
    drops: [work("B", [range(0, top)])],
  }
}

test "there's no plan between rings that hash keys differently" {
  ring = salted_ring(1)
  expect ring.plan_to(salted_ring(1), 2, 2) == Plan<Text> {}
  expect ring.plan_to(salted_ring(2), 2, 2) fails DifferentKeyHash {}
  expect ring.plan_to(placed_ring("A"), 2, 2) fails DifferentKeyHash {}

  // This would leave no copy either.
  expect placed_ring("ABC").plan_to(ring, 2, 2) fails DifferentKeyHash {}
}

test "the plan matches the model's, and leaves each node with what it should hold" (
  layout: Layout,
  steps: List<Step>,
  other_layout: Layout?,
  more_steps: List<Step>,
  count: SmallCount,
  other_count: SmallCount?,
) {
  old_model = model_after(layout, steps)
  new_model = model_after(other_layout else layout, steps + more_steps)
  (before, after) = (ring_after(layout, steps), ring_after(new_model.layout, steps + more_steps))
  new_count = other_count else count
  expected = old_model.plan_to(new_model, count, new_count) else {
    expect before.plan_to(after, count, new_count) fails NoCopyLeft {}
    return
  }

  plan = before.plan_to(after, count, new_count)
  expect plan == expected

  for key in old_model.probes() + new_model.probes() {
    expect holders_after(plan, key, before.replicas(key, count))
      == Set.of(after.replicas(key, new_count))
  }
}

test "only a node that grows fetches, and only one that shrinks drops" (
  layout: Layout,
  steps: List<Step>,
  node: Node,
  weight: SmallWeight,
  count: SmallCount,
) {
  before = ring_after(layout, steps)
  after = ring_after(layout, steps + [:set_weight(node, weight)])
  if count > 0 and not before.members.is_empty() and after.members.is_empty() {
    expect before.plan_to(after, count, count) fails NoCopyLeft {}
    return
  }

  plan = before.plan_to(after, count, count)
  if weight >= before.weight(node) { expect plan.fetches.all(each => each.node == node) }
  if weight <= before.weight(node) { expect plan.drops.all(each => each.node == node) }
}
