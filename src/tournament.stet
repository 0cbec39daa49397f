// A tournament tree keeps the least of a row of ranks as they change. The second half of its list
// has the leaves, node n holds the lower of nodes 2n and 2n + 1, and node 1 is the root.

pub fn set_leaf<Rank: Ordered + Plain>(edit ranks: [Rank], leaf: Int, leaf_rank: Rank) {
  proved require ranks.size % 2 == 0 and 1 <= ranks.size / 2 <= leaf < ranks.size
  proved require every node in 1..ranks.size / 2 { holds_winner(ranks, node) }
  claim every node in 1..ranks.size / 2 { holds_winner(ranks, node) }
  claim every other in ranks.size / 2..ranks.size {
    ranks[other] == if other == leaf { leaf_rank } else { (old ranks)[other] }
  }

  var node = leaf, rank = leaf_rank
  ranks[node] = rank
  while node > 1 {
    decreases node
    invariant 1 <= node < ranks.size and ranks[node] == rank
    invariant every other in 1..ranks.size / 2 { other == node / 2 or holds_winner(ranks, other) }

    // Flipping the low bit gives the sibling.
    prove (node ^ 1) == if node % 2 == 0 { node + 1 } else { node - 1 }
    rank = min(rank, ranks[node ^ 1])
    node /= 2
    ranks[node] = rank
  }
}

// For proofs

pub spec fn holds_winner<Rank: Ordered + Plain>(ranks: [Rank], node: Int) -> Bool {
  1 <= node
    and 2 * node + 1 < ranks.size
    and ranks[node] == min(ranks[2 * node], ranks[2 * node + 1])
}

pub proof fn root_is_least<Rank: Ordered + Plain>(ranks: [Rank], node: Int) {
  require ranks.size % 2 == 0, 1 <= node < ranks.size
  require every parent in 1..ranks.size / 2 { holds_winner(ranks, parent) }
  decreases node
  claim ranks[1] <= ranks[node]

  if node > 1 { root_is_least(ranks, node / 2) }
}

pub proof fn has_winner<Rank: Ordered + Plain>(ranks: [Rank], node: Int) {
  require ranks.size % 2 == 0, 1 <= node < ranks.size
  require every parent in 1..ranks.size / 2 { holds_winner(ranks, parent) }
  decreases ranks.size - node
  claim any leaf in ranks.size / 2..ranks.size { ranks[leaf] == ranks[node] }

  if node < ranks.size / 2 {
    has_winner(ranks, 2 * node)
    has_winner(ranks, 2 * node + 1)
  }
}
