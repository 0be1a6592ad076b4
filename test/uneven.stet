// Plans a join on a ring whose weights are very uneven. A third replica is thousands of points away
// from most hashes, so a fresh walk from each point would take far too long.
import hashring { HashRange, Member }
import ./helpers { check, ring_of }

const time_limit = 10s
const copies = 3

fn main() {
  before = ring_of([
    Member { node: "amber", weight: 4_096 },
    Member { node: "birch", weight: 4_096 },
    Member { node: "cedar" },
  ])

  var after = copy before
  after.set_weight("delta", 1)

  start = Clock.monotonic()
  changes = before.changes_to(after, copies, copies)
  plan = before.plan_to(after, copies, copies)
  held = after.held_by("delta", copies)
  elapsed = Clock.monotonic() - start
  Console.print("{changes.size} lists change and {held.size} ranges move, found in {elapsed}")
  check(elapsed <= time_limit, "the three calls finish within {time_limit}")

  [work] = plan.fetches else panic("expected one node to fetch")
  check(work.node == "delta", "only the node that joins fetches")

  // Fetches that touch are apart only because their sources differ.
  var fetched = List<HashRange>()
  for fetch in work.ranges {
    if edit fetched.last() is some(latest) and latest.last + 1 == fetch.first {
      latest.last = fetch.last
    } else {
      fetched.push(HashRange { first: fetch.first, last: fetch.last })
    }
  }

  check(fetched == held, "its fetches cover exactly what it holds")

  for n in 0..2_000 {
    hash = after.hash_of("user:{n}")
    (from, to) = (before.replicas_at(hash, copies), after.replicas_at(hash, copies))
    check(held.any(range => range.covers(hash)) == to.has("delta"), "it holds just its own keys")
    if changes.get(changes.partition_point(each => each.last < hash)) is some(change)
        and change.covers(hash) {
      check(from != to and change.from == from and change.to == to, "a change is right")
    } else {
      check(from == to, "a key outside the changes keeps its list")
    }
  }
}
