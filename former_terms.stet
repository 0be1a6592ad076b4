// Public terms that the package no longer uses. They stay because an importer's claims may name
// them, so write new claims in those of terms.stet.

part of hashring

pub spec fn has_hash(ranges: [HashRange], hash: u64) -> Bool { any_covers(ranges, hash) }

// These three can't call any_covers, which would ask that their nodes be Equal.
pub spec fn is_covered<Node>(moves: [Move<Node>], hash: u64) -> Bool {
  any move in moves { move.first <= hash <= move.last }
}

pub spec fn has_change<Node>(changes: [ReplicaChange<Node>], hash: u64) -> Bool {
  any change in changes { change.first <= hash <= change.last }
}

pub spec fn has_fetch<Node>(fetches: [Fetch<Node>], hash: u64) -> Bool {
  any fetch in fetches { fetch.first <= hash <= fetch.last }
}

pub spec fn are_apart(ranges: [HashRange]) -> Bool { is_tidy_list(ranges) }
pub spec fn are_tidy_fetches<Node: Equal>(fetches: [Fetch<Node>]) -> Bool { is_tidy_list(fetches) }

pub spec fn are_tidy<Node: Equal>(moves: [Move<Node>]) -> Bool {
  every at in 1..moves.size { precedes(moves[at - 1], moves[at]) }
}

pub spec fn is_change_before<Node: Equal>(
  lower: ReplicaChange<Node>,
  higher: ReplicaChange<Node>,
) -> Bool {
  precedes(lower, higher)
}

pub spec fn Ring.sources_for(self, old_list: [Node]) -> [Node] { ordered_sources(old_list, self) }

pub spec fn Ring.are_fetches_at(
  self,
  work: Work<Node, Fetch<Node>>,
  hash: u64,
  from: [Node],
  to: [Node],
) -> Bool {
  are_fetches_at(work, hash, from, to, self)
}
