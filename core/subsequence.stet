// Defines "keeps its order" for the proofs, in a way that allows for equal items.

// Whether leaving some items out of `whole` gives `part`.
pub spec fn is_subsequence<T: Exact>(part: [T], whole: [T]) -> Bool {
  decreases whole.size

  wanted = part.last() else return true
  last = whole.last() else return false
  before = whole[..whole.size - 1]
  is_subsequence(part, before)
    or (identical(last, wanted) and is_subsequence(part[..part.size - 1], before))
}

// The items whose numbers are below `limit` are a subsequence of all those that `order` picks.
pub proof fn of_low_numbers<T: Exact>(order: [Int], items: [T], limit: Int) {
  require every item in order { 0 <= item < items.size }
  decreases order.size
  claim is_subsequence(
    order.filter(item => item < limit).map(item => items[item]),
    order.map(item => items[item]),
  )

  if order.size > 0 { of_low_numbers(order[..order.size - 1], items, limit) }
}
