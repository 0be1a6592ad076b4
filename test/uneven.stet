// Plans a join on a ring whose weights are very uneven. A third replica is thousands of points away
// from most hashes, so a fresh walk from each point would take far too long.
import hashring { HashRange, Member, Ring }
import xxh

const time_limit = 10s
const copies = 3

fn hash_key(key: Str) -> u64 { xxh.xxh64(key) }
fn hash_point(node: Str, number: u32) -> u64 { xxh.xxh64(node, seed: number) }

fn check(holds: Bool, rule: Str) {
  if not holds { panic("expected that {rule}") }
}

fn main() {
  var before = Ring<Text, Str>.new(hash_key, hash_point)
  before.set_members([
    Member { node: "amber", weight: 4_096 },
    Member { node: "birch", weight: 4_096 },
    Member { node: "cedar" },
  ])

  var after = copy before
  after.set_weight("delta", 1)

  start = Clock.monotonic()
  changes = before.changes_to(after, copies, copies)
  plan = before.plan_to(after, copies, copies)
  held = after.held_by("delta", copies)
  elapsed = Clock.monotonic() - start
  Console.print("{changes.size} lists change and {held.size} ranges move, found in {elapsed}")
  check(elapsed <= time_limit, "the three calls finish within {time_limit}")

  [work] = plan.fetches else panic("expected one node to fetch")
  check(work.node == "delta", "only the node that joins fetches")

  // Fetches that touch are apart only because their sources differ.
  var fetched = List<HashRange>()
  for fetch in work.ranges {
    if edit fetched.last() is some(latest) and latest.last + 1 == fetch.first {
      latest.last = fetch.last
    } else {
      fetched.push(HashRange { first: fetch.first, last: fetch.last })
    }
  }

  check(fetched == held, "its fetches cover exactly what it holds")

  for n in 0..2_000 {
    hash = after.hash_of("user:{n}")
    (from, to) = (before.replicas_at(hash, copies), after.replicas_at(hash, copies))
    check(held.any(range => range.covers(hash)) == to.has("delta"), "it holds just its own keys")
    if changes.get(changes.partition_point(each => each.last < hash)) is some(change)
        and change.covers(hash) {
      check(from != to and change.from == from and change.to == to, "a change is right")
    } else {
      check(from == to, "a key outside the changes keeps its list")
    }
  }
}
