// A slow ring that's written from the spec's words, and the small worlds in which it's compared
// with the real one.
import hashring { Fetch, HashRange, Plan, ReplicaChange, Ring, Work }
import splitmix
import ./fixtures { own_hash, top }

// There are few nodes and weights, so that generated steps often name the same ones.
pub type Node = Int where 0 <= it <= 4
pub type SmallWeight = Int where 0 <= it <= 3
pub type SmallDensity = Int where 1 <= it <= 3
pub type SmallCount = Int where 0 <= it <= 6

// Where points may land. All but the first make hashes collide.
pub type Spread = anywhere | eight_places | both_ends | one_place

pub data Layout { spread: Spread, seed: u8, density: SmallDensity }
pub type Step = set_weight(Node, SmallWeight) | remove(Node)
pub type TestRing = Ring<Int, u64>

pub fn point_hash(node: Int, number: u32, layout: Layout) -> u64 {
  hash = splitmix.mix((u64(layout.seed) << 48) + (u64(node) << 32) + u64(number))
  match layout.spread {
    :anywhere => hash
    :eight_places => 10 + hash % 8 * 2
    :both_ends => [0, 1, top - 1, top][hash % 4]
    :one_place => 7
  }
}

pub fn ring_after(layout: Layout, steps: [Step]) -> TestRing {
  var ring = TestRing.new(own_hash, point_hash(_, _, layout), layout.density)
  for step in steps { apply(edit ring, step) }
  ring
}

pub fn apply(edit ring: TestRing, step: Step) {
  match step {
    :set_weight(node, weight) => ring.set_weight(node, weight)
    :remove(node) => ring.remove(node)
  }
}

// The weights are indexed by node.
pub data Model { layout: Layout, weights: [Int; 5] = [0; 5] }

pub fn model_after(layout: Layout, steps: [Step]) -> Model {
  var model = Model { layout }
  for step in steps {
    match step {
      :set_weight(node, weight) => model.weights[node] = weight
      :remove(node) => model.weights[node] = 0
    }
  }

  model
}

// Returns the hash and the node of each point.
fn Model.points(self) -> List<(u64, Int)> {
  var points = List<(u64, Int)>()
  for node, weight in @weights {
    for number in 0..weight * @layout.density {
      points.push((point_hash(node, u32(number), @layout), node))
    }
  }

  points
}

// Returns the nodes in the order that a walk from the hash first meets them.
pub fn Model.walk(self, from: u64) -> List<Int> {
  var nodes = List<Int>()
  for (_, node) in @points().sorted_by(((hash, node)) => (hash -% from, node)) {
    nodes.push_unique(node)
  }

  nodes
}

pub fn Model.replicas(self, hash: u64, count: Int) -> List<Int> {
  copy @walk(hash).first_items(count)
}

// Leaves out each replica that's down, and finds it a stand-in if there is one.
pub fn Model.available_replicas(self, hash: u64, count: Int, down: [Int]) -> List<Int> {
  replicas = @replicas(hash, count)
  var nodes = replicas.filter(node => not down.has(node))
  for _ in replicas.filter(node => down.has(node)) {
    stand_in = @walk(hash).first_where(node => not down.has(node) and not nodes.has(node))
    nodes.push(stand_in else break)
  }

  nodes
}

pub fn Model.owner(self, hash: u64) -> Int? { @walk(hash).first() }

// Returns the ring's ends, and the hashes at and beside each point. Only there can an owner change.
pub fn Model.probes(self) -> List<u64> {
  var probes = Set.of([0, top])
  for (hash, _) in @points() { probes.extend([hash -% 1, hash, hash +% 1]) }
  probes.keys()
}

// Cuts the ring at each point of these models, and returns each piece's first and last hash, in
// ascending order. All the hashes in a piece have the same replicas.
pub fn pieces(models: [Model]) -> List<(u64, u64)> {
  var ends = Set.of([top])
  for model in models { ends.extend(model.points().map(point => point.0)) }
  lasts = ends.keys().sorted()
  List.filled_by(lasts.size, at => (if at == 0 { u64(0) } else { lasts[at - 1] + 1 }, lasts[at]))
}

// Joins the pieces that touch and have the same label.
pub fn joined<Label: Equal + Copy + Owned>(
  labeled: [(u64, u64, Label)],
) -> List<(u64, u64, Label)> {
  var ranges = List<(u64, u64, Label)>()
  for (first, last, label) in labeled {
    match ranges.find_where(range => range.1 == first - 1 and range.2 == label) {
      some(at) => ranges[at].1 = last
      none => ranges.push((first, last, label))
    }
  }

  ranges
}

pub fn Model.held_by(self, node: Int, count: Int) -> List<HashRange> {
  held = pieces([self]).filter(piece => @replicas(piece.0, count).has(node))
  joined(held.map(((first, last)) => (first, last, node)))
    .map(((first, last, _)) => HashRange { first, last })
}

pub fn Model.changes_to(
  self,
  other: Model,
  count: Int,
  other_count: Int,
) -> List<ReplicaChange<Int>> {
  var changed = List<(u64, u64, (List<Int>, List<Int>))>()
  for (first, last) in pieces([self, other]) {
    (from, to) = (@replicas(first, count), other.replicas(first, other_count))
    if from != to { changed.push((first, last, (from, to))) }
  }

  joined(changed).map(((first, last, (from, to))) => ReplicaChange { first, last, from, to })
}

// Returns none if the plan should be refused, because it would leave a key with no copy.
pub fn Model.plan_to(self, other: Model, count: Int, other_count: Int) -> Plan<Int>? {
  changes = @changes_to(other, count, other_count)
  if changes.any(change => not change.from.is_empty() and change.to.is_empty()) { return none }

  var plan = Plan<Int> {}
  for node in 0..5 {
    var gained = List<(u64, u64, List<Int>)>(), lost = List<(u64, u64, Int)>()
    for (first, last) in pieces([self, other]) {
      (from, to) = (@replicas(first, count), other.replicas(first, other_count))
      if from.has(node) and not to.has(node) { lost.push((first, last, node)) }
      if to.has(node) and not from.has(node) {
        // The sort is stable, and puts false before true.
        gained.push((first, last, from.sorted_by(source => other.weights[source] == 0)))
      }
    }

    fetches = joined(gained).map(((first, last, sources)) => Fetch { first, last, sources })
    drops = joined(lost).map(((first, last, _)) => HashRange { first, last })
    if not fetches.is_empty() { plan.fetches.push(Work { node, ranges: fetches }) }
    if not drops.is_empty() { plan.drops.push(Work { node, ranges: drops }) }
  }

  plan
}
