// A slow, plain judge of orders. It tries them all, and calls none of the package's code.

// Counts the neighbors that share an artist, that share an album too, and that share a third key.
pub fn collisions_by_level(order: [Text]) -> List<Int> {
  List.filled_by(3, level => {
    var pairs = 0
    for i in 1..order.size {
      if common_keys(order[i - 1], order[i]) > level { pairs += 1 }
    }

    pairs
  })
}

fn common_keys(a: Str, b: Str) -> Int { a.bytes.common_prefix(b.bytes).count(c => c.is_letter()) }

// Returns the fewest collisions at each level, over every order of `rest` after `played`. Each
// level is judged alone, so they may come from different orders.
pub fn fewest_by_level(played: [Text], rest: [Text]) -> List<Int> {
  if rest.is_empty() { return collisions_by_level(played) }

  var fewest = List.filled(3, Int.max_value())
  for i, song in rest {
    if rest[..i].has(song) { continue }
    found = fewest_by_level(played + [song], rest[..i] + rest[i + 1..])
    for level in 0..3 { fewest[level] = min(fewest[level], found[level]) }
  }

  fewest
}

// Returns every collection of `size` songs of these kinds, with repeats.
pub fn collections(kinds: [Text], size: Int) -> List<List<Text>> {
  if size == 0 { return [[]] }
  [first, ..] = kinds else return []
  collections(kinds, size - 1).map(rest => rest + [first]) + collections(kinds[1..], size)
}

expect collisions_by_level(["ax", "ax", "ay", "by"]) == [2, 1, 0]
expect fewest_by_level([], ["ax", "ax", "ay", "b"]) == [1, 0, 0]
expect fewest_by_level(["ax"], ["ax", "ax", "b"]) == [1, 1, 0]
expect collections(["a", "b", "c"], 2).size == 6
