// Helpers for lists of numbers, which may stand for items, groups, gaps or places.

pub fn numbers_below(count: Size) -> List<Size> {
  claim result == range_list(0, count)

  List.filled_by(count, number => number)
}

// Lists the numbers in `from..to`.
pub fn numbers_in(from: Size, to: Size) -> List<Size> {
  proved require from <= to
  claim result == range_list(from, to)

  List.filled_by(to - from, i => from + i)
}

// Puts the entries that pass a test first, and returns how many there are.
pub fn move_to_front(edit entries: [Size], passes: pure fn(Size) -> Bool) -> Size {
  claim is_permutation(entries, old entries) and result <= entries.size

  entries.sort_by(entry => not passes(entry))
  entries.count(entry => passes(entry))
}

pub spec fn are_below(numbers: [Size], limit: Int) -> Bool {
  every number in numbers { number < limit }
}
