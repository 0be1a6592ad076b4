// Sets the weights that 10,000 nodes already have, and then 0 for 10,000 nodes that are absent, as
// a health check would.
import hashring { Member }
import ./helpers { check, ring_of, servers }

const size = 10_000
const time_limit = 10s

fn main() {
  present = servers(size)
  absent = List.filled_by(size, n => Member<Text> { node: "spare-{n}", weight: 0 })
  var ring = ring_of(present)
  before = copy ring

  start = Clock.monotonic()
  for member in present + absent {
    ring.set_weight(member.node, member.weight)
    check(Clock.monotonic() - start < time_limit, "the calls finish within {time_limit}")
  }

  Console.print("{2 * size} weights were set in {Clock.monotonic() - start}")
  check(ring.members == before.members, "the members are as before")
  for n in 0..1_000 {
    key = "user:{n}"
    check(ring.replicas(key, 3) == before.replicas(key, 3), "each key keeps its replicas")
  }
}
