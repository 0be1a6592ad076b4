// Runs the model's worlds on other types of node and key. Five nodes of each type, in ascending
// order, stand for the model's five numbers.
import hashring { Fetch, Member, NoCopyLeft, Plan, RepeatedNode, ReplicaChange, Ring, Work }
import ./model { Layout, Step, model_after, point_hash }

data Server is Ordered { host: Text, port: u16 }
data Request { tenant: Text, hash: u64 }

// Some differ only in their last field, and the ports' order isn't the hosts' or their digits'.
const servers: List<Server> = [
  Server { host: "", port: 443 },
  Server { host: "amber", port: 80 },
  Server { host: "amber", port: 443 },
  Server { host: "amber2", port: 0 },
  Server { host: "birch", port: 80 },
]

const names: List<Text> = ["", "Node", "node-10", "node-2", "nœud"]
const slots: List<(u8, Int)> = [(0, 5), (1, -1), (1, 0), (1, 5), (255, -9)]

fn request_hash(request: Request) -> u64 { request.hash }

fn model_hash<Node: Equal>(node: Node, number: u32, nodes: List<Node>, layout: Layout) -> u64 {
  point_hash(nodes.find(node) else panic("the node is one of the five"), number, layout)
}

// Builds one ring a step at a time, replaces its members to get a second, and checks every call.
fn expect_like_model<Node: Ordered + Key + Copy + Owned>(
  nodes: List<Node>,
  layout: Layout,
  steps: [Step],
  more_steps: [Step],
) {
  var before =
    Ring<Node, Request>.new(request_hash, model_hash(_, _, nodes, layout), layout.density)
  for step in steps {
    match step {
      :set_weight(at, weight) => before.set_weight(nodes[at], weight)
      :remove(at) => before.remove(nodes[at])
    }
  }

  old_model = model_after(layout, steps)
  new_model = model_after(layout, steps + more_steps)
  var after = copy before
  after.set_members([3, 0, 4, 2, 1].map(at => Member {
    node: nodes[at],
    weight: new_model.weights[at],
  }))

  for at, node in nodes {
    expect before.weight(node) == old_model.weights[at]
    expect after.weight(node) == new_model.weights[at]
  }

  moves = before.moves_to(after)
  for hash in Set.of(old_model.probes() + new_model.probes()) {
    key = Request { tenant: "acme", hash }
    from = old_model.owner(hash).map(at => nodes[at])
    to = new_model.owner(hash).map(at => nodes[at])
    expect before.owner(key) == from and after.owner(key) == to
    expect after.replicas(key, 5) == new_model.walk(hash).map(at => nodes[at])
    expect after.available_replicas(key, 2, [nodes[3], nodes[1], nodes[3]])
      == new_model.available_replicas(hash, 2, [1, 3]).map(at => nodes[at])

    reported = moves.filter(move => move.covers(hash)).map(move => (move.from, move.to))
    if from == to { expect reported.is_empty() } else { expect reported == [(from, to)] }
  }

  for at, node in nodes { expect after.held_by(node, 2) == new_model.held_by(at, 2) }

  expect before.changes_to(after, 2, 3) == old_model.changes_to(new_model, 2, 3).map(change => {
    ReplicaChange { first, last, from, to } = change
    ReplicaChange { first, last, from: from.map(at => nodes[at]), to: to.map(at => nodes[at]) }
  })

  plan = old_model.plan_to(new_model, 2, 3) else {
    expect before.plan_to(after, 2, 3) fails NoCopyLeft {}
    return
  }

  expect before.plan_to(after, 2, 3) == Plan {
    fetches: plan.fetches.map(work => Work {
      node: nodes[work.node],
      ranges: work.ranges.map(fetch => Fetch {
        first: fetch.first,
        last: fetch.last,
        sources: fetch.sources.map(at => nodes[at]),
      }),
    }),
    drops: plan.drops.map(work => Work { node: nodes[work.node], ranges: work.ranges }),
  }
}

test "records match the model" (layout: Layout, steps: List<Step>, more_steps: List<Step>) {
  expect_like_model(servers, layout, steps, more_steps)
}

test "texts match the model" (layout: Layout, steps: List<Step>, more_steps: List<Step>) {
  expect_like_model(names, layout, steps, more_steps)
}

test "tuples match the model" (layout: Layout, steps: List<Step>, more_steps: List<Step>) {
  expect_like_model(slots, layout, steps, more_steps)
}

test "two records are the same node only if all their fields are equal" {
  layout = Layout { spread: :one_place, seed: 0, density: 1 }
  var ring = Ring<Server, Request>.new(request_hash, model_hash(_, _, servers, layout))
  plain = Member { node: Server { host: "amber", port: 80 } }
  secure = Member { node: Server { host: "amber", port: 443 } }
  ring.set_members([secure, plain])
  expect ring.members == [plain, secure]
  expect ring.set_members([plain, secure, plain]) fails RepeatedNode {}
  expect not ring.remove(Server { host: "amber", port: 81 })
  expect ring.remove(plain.node) and ring.members == [secure]
}
