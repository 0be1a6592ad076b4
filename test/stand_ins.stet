// Looks up 100,000 keys on a ring of 10,000 nodes, of which five are down.
import ./helpers { check, ring_of, servers }

const time_limit = 10s

fn main() {
  ring = ring_of(servers(10_000))
  down = [9_999, 7, 4_242, 0, 123].map(n => "server-{n}")
  keys = List.filled_by(100_000, n => "user:{n}")

  start = Clock.monotonic()
  answers = keys.map(key => ring.available_replicas(key, 1, down))
  elapsed = Clock.monotonic() - start
  check(elapsed <= time_limit, "the lookups finish within {time_limit}")

  var smaller = copy ring, stand_ins = 0
  for node in down { smaller.remove(node) }
  for at, key in keys {
    [node] = answers[at] else panic("expected each answer to have one node")
    check(not down.has(node), "that node is up")
    check(smaller.owner(key) == node, "it would own the key if the down nodes were removed")
    if ring.owner(key) != node { stand_ins += 1 }
  }

  check(stand_ins > 0, "some keys need a stand-in")
  Console.print("{stand_ins} keys have a stand-in, and all were answered in {elapsed}")
}
