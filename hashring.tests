fn same_hash(key: u64) -> u64 { key }
fn colliding(_node: Bool, number: u32) -> u64 { number % 3 }

type Change = set_weight(Bool, u8) | remove(Bool) | set_members(u8, u8)

fn apply(edit ring: Ring<Bool, u64>, change: Change) {
  match change {
    :set_weight(node, weight) => ring.set_weight(node, weight % 8)
    :remove(node) => ring.remove(node)
    :set_members(of_true, of_false) => ring.set_members([
      Member { node: true, weight: of_true % 8 },
      Member { node: false, weight: of_false % 8 },
    ])
  }
}

// No owner would show a point that was stored twice, but it would waste memory and slow lookups.
test "a ring stores each of its points once" (changes: List<Change>) {
  var ring = Ring<Bool, u64>.new(same_hash, colliding, density: 2)
  for change in changes {
    apply(edit ring, change)
    expect ring.points.size == (ring.weight(false) + ring.weight(true)) * 2
  }
}

// A ring this full would take 64 GiB, so only the check is tried.
test "there's room for exactly max_points" {
  listed = [Member { node: 1, weight: max_points / 5 - 1 }, Member { node: 2 }]
  expect has_room(listed, 5) and not has_room(listed[..] + [Member { node: 3 }], 5)
}

test "each refusal says what was wrong" {
  expect "{TooManyPoints {}}" == "the weights and density ask for more than 4294967295 points"
  expect "{RepeatedNode {}}" == "a node is listed more than once"
  expect "{DifferentKeyHash {}}" == "the two rings don't hash keys with the same function"
  expect "{NoCopyLeft {}}"
    == "no copy of any key would be left, since the new ring is empty or the new count is 0"
}
