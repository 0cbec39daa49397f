// A tournament tree keeps the least of a row of keys as they change. The second half of its list
// has the leaves, node n holds the lower of nodes 2n and 2n + 1, and node 1 is the root.

pub fn set_leaf<T: Ordered + Plain>(edit keys: [T], leaf: Int, leaf_key: T) {
  proved require keys.size % 2 == 0 and 1 <= keys.size / 2 <= leaf < keys.size
  proved require every node in 1..keys.size / 2 { holds_winner(keys, node) }
  claim every node in 1..keys.size / 2 { holds_winner(keys, node) }
  claim every other in keys.size / 2..keys.size {
    keys[other] == if other == leaf { leaf_key } else { (old keys)[other] }
  }

  var node = leaf, key = leaf_key
  keys[node] = key
  while node > 1 {
    decreases node
    invariant 1 <= node < keys.size and keys[node] == key
    invariant every other in 1..keys.size / 2 { other == node / 2 or holds_winner(keys, other) }

    // Flipping the low bit gives the sibling.
    prove (node ^ 1) == if node % 2 == 0 { node + 1 } else { node - 1 }
    key = min(key, keys[node ^ 1])
    node /= 2
    keys[node] = key
  }
}

// For proofs

pub spec fn holds_winner<T: Ordered + Plain>(keys: [T], node: Int) -> Bool {
  1 <= node and 2 * node + 1 < keys.size and keys[node] == min(keys[2 * node], keys[2 * node + 1])
}

pub proof fn root_is_least<T: Ordered + Plain>(keys: [T], node: Int) {
  require keys.size % 2 == 0, 1 <= node < keys.size
  require every parent in 1..keys.size / 2 { holds_winner(keys, parent) }
  decreases node
  claim keys[1] <= keys[node]

  if node > 1 { root_is_least(keys, node / 2) }
}

pub proof fn has_winner<T: Ordered + Plain>(keys: [T], node: Int) {
  require keys.size % 2 == 0, 1 <= node < keys.size
  require every parent in 1..keys.size / 2 { holds_winner(keys, parent) }
  decreases keys.size - node
  claim any leaf in keys.size / 2..keys.size { keys[leaf] == keys[node] }

  if node < keys.size / 2 {
    has_winner(keys, 2 * node)
    has_winner(keys, 2 * node + 1)
  }
}
