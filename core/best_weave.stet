// Defines the best that a weave can do with any queue, for the proofs. An order is given by the
// keys of each of its items.

import ./subsequence { is_subsequence }

// Whether no order that adds the same items to `before` has fewer alike neighbors than `after`,
// counting those that share one key first, then those that share two, and so on.
pub spec fn is_best_weave<K: Key + Owned>(
  before: [List<K>],
  played: Int,
  after: [List<K>],
) -> Bool {
  opaque

  every other: List<List<K>> {
    if is_permutation(other, after) and keeps(before, played, other) {
      every level in 0..(after.map(keys => keys.size).max() else 0) {
        alike_neighbors(after, level) <= alike_neighbors(other, level) or any wider in 0..level {
          alike_neighbors(after, wider) < alike_neighbors(other, wider)
        }
      }
    }
  }
}

// Whether `other` keeps the played part of `before`, and the order of the rest.
pub spec fn keeps<T: Exact>(before: [T], played: Int, other: [T]) -> Bool {
  0 <= played <= before.size <= other.size
    and identical(other[..played], before[..played])
    and is_subsequence(before, other)
}

// Counts the neighbors that share more than `level` keys.
pub spec fn alike_neighbors<K: Exact + Equal>(keys: [List<K>], level: Int) -> Int {
  decreases keys.size

  if keys.size < 2 { return 0 }
  a = keys[keys.size - 2]
  b = keys[keys.size - 1]
  alike_neighbors(keys[..keys.size - 1], level)
    + Int(0 <= level < a.size and a[..level + 1].is_prefix_of(b))
}
