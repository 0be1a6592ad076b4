// Has the laws, and the ring's own claims, proved for four types of ring.

part of proved

pub data Server is Ordered { host: Text, port: u16 }

// Arrays and lists are ordered item by item. A proof that leaves too much to the prover's search
// passes for the flat types and fails for this one, as it would in an importer's release.
pub data Site is Ordered { path: List<Text>, address: [u8; 4] }

// What the laws are given. A pub function is proved for every value of it.
pub data Inputs<Node: Ordered + Key + Copy + Owned, K> {
  ring: Ring<Node, K>,
  other: Ring<Node, K>,
  listed: List<Member<Node>>,
  down: List<Node>,
  one: Member<Node>,
  another: Member<Node>,
  count: Count,
  other_count: Count,
}

pub fn laws_for_ints(take inputs: Inputs<Int, Int>, key: Int) { use_every_law(inputs, key) }
pub fn laws_for_texts(take inputs: Inputs<Text, Str>, key: Str) { use_every_law(inputs, key) }
pub fn laws_for_records(take inputs: Inputs<Server, Str>, key: Str) { use_every_law(inputs, key) }
pub fn laws_for_lists(take inputs: Inputs<Site, Str>, key: Str) { use_every_law(inputs, key) }

// A law that's used here is proved for all its arguments, and not only for these.
fn use_every_law<Node: Ordered + Key + Copy + Owned, K>(take inputs: Inputs<Node, K>, key: K) {
  Inputs { ring, other, listed, down, one, another, count, other_count } = take inputs

  // These aren't steps toward a claim. Without them, the lemmas would be proved for Int alone.
  proof {
    replicas_are_sound(ring, key, count)
    never_names_a_down_node(ring, key, count, down)
    replicas_that_are_up_stay(ring, key, count, down)
    same_down_nodes_same_answer(ring, key, count, down, down)
    no_needless_work(ring, ring, one.node, count)
    plan_reaches_new_ring(ring, other, count, other_count, one.node, ring.hash_of(key))
    sources_held_the_range(ring, other, count, other_count, one.node, ring.hash_of(key))
    plan_keeps_a_copy(ring, other, count, other_count, ring.hash_of(key))
    same_weights_same_owner(ring, ring, key)
    same_weights_same_replicas(ring, ring, key, count)
    if hashes_keys_alike(ring, other) {
      changes_name_both_lists(ring, other, count, other_count, key)
    }
  }

  _ = follow_moves(ring, other, key)
  _ = change_in_both_orders(ring, one, another, key)
  var changed = copy ring
  change_weight(edit changed, one.node, one.weight, key)
  remove_node(edit changed, one.node, key)
  make_every_call(ring, other, listed, down, one.node, one.weight, key, count, other_count)
}

// A proof covers the hash functions that the program stores. These look their answers up in tables,
// and so can give any hashes at all. Those for Int are in proofs/int_hashes.stet.
pub fn text_ring(
  key_hashes: Map<Text, u64>,
  point_hashes: Map<Text, Map<u32, u64>>,
  density: Density,
) -> Ring<Text, Str> {
  Ring<Text, Str>.new(
    listed_key_hash(_, key_hashes),
    listed_point_hash(_, _, point_hashes),
    density,
  )
}

pub fn record_ring(
  key_hashes: Map<Text, u64>,
  point_hashes: Map<Server, Map<u32, u64>>,
  density: Density,
) -> Ring<Server, Str> {
  Ring<Server, Str>.new(
    listed_key_hash(_, key_hashes),
    listed_point_hash(_, _, point_hashes),
    density,
  )
}

pub fn site_ring(
  key_hashes: Map<Text, u64>,
  point_hashes: Map<Site, Map<u32, u64>>,
  density: Density,
) -> Ring<Site, Str> {
  Ring<Site, Str>.new(
    listed_key_hash(_, key_hashes),
    listed_point_hash(_, _, point_hashes),
    density,
  )
}

fn listed_key_hash(key: Str, hashes: Map<Text, u64>) -> u64 { hashes.get(key) else 0 }

fn listed_point_hash<Node: Key + Copy + Owned>(
  node: Node,
  number: u32,
  hashes: Map<Node, Map<u32, u64>>,
) -> u64 {
  hashes.get(node)?.get(number) else 0
}
