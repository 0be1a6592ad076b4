// Changes a ring of 10,000 nodes and 1.6 million points. A lookup that scanned the points would
// take far too long to finish here.
import ./helpers { check, ring_of, servers }

const size = 10_000

fn main() {
  before = ring_of(servers(size))
  var after = copy before
  after.set_weight("newcomer", 100)
  after.remove("server-7")
  moves = before.moves_to(after)

  var moved = 0
  for n in 0..200_000 {
    key = "user:{n}"
    hash = after.hash_of(key)
    move = moves.get(moves.partition_point(each => each.last < hash))
    if move is some(found) and found.covers(hash) {
      check(found.from == before.owner(key) and found.to == after.owner(key), "a move is right")
      check(found.from == "server-7" or found.to == "newcomer", "no other key moves")
      moved += 1
    } else {
      check(before.owner(key) == after.owner(key), "a key outside the moves stays")
    }
  }

  check(1_800 <= moved <= 2_200, "about 1% of the keys move")
  check(Set.of(after.replicas("user:1", size + 1)).size == size, "every node is a replica")
  Console.print("{moved} keys moved, in {moves.size} ranges")

  // Going from two copies to three changes every list, which makes the largest plan.
  plan = before.plan_to(after, 2, 3)
  fetchers = plan.fetches.map(work => work.node)
  check(fetchers == after.members.map(member => member.node), "all but the node that leaves fetch")
  check(plan.fetches.all(work => not work.ranges.is_empty()), "each of them has a range")
  leaver = plan.drops.first_where(work => work.node == "server-7") else panic("expected it to drop")
  check(leaver.ranges == before.held_by(leaver.node, 2), "it drops all that it held")
}
