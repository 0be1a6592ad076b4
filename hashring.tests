fn same_hash(key: u64) -> u64 { key }
fn colliding(_node: Bool, number: u32) -> u64 { number % 3 }

// No owner would show a point that was stored twice, but it would waste memory.
test "a ring stores each of its points once" (changes: List<(Bool, u8)>) {
  var ring = Ring<Bool, u64>.new(same_hash, colliding, density: 2)
  for (node, weight) in changes {
    ring.set_weight(node, weight % 8)
    expect ring.points.size == (ring.weight(false) + ring.weight(true)) * 2
  }
}

// A ring this full would take 64 GiB, so only the check is tried.
test "there's room for exactly max_points" {
  listed = [Member { node: 1, weight: max_points / 5 - 1 }, Member { node: 2 }]
  expect has_room(listed, 5) and not has_room(listed[..] + [Member { node: 3 }], 5)
}
