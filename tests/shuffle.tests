// A fresh shuffle keeps every item.

import spread { measure }
import ./helpers { Keys, letters, shuffled, songs, songs_with }

test "every item comes out of a shuffle exactly once, with figures for that order" (
  keys: List<Keys>,
  seed: Int,
) {
  items = songs_with(keys)
  order = shuffled(items, seed)
  expect order.items.sorted() == items.sorted()
  expect order == measure(order.items, song => letters(song))
}

test "a shuffle keeps all of its equal items" {
  expect shuffled(songs("a b a a"), 1).items.sorted() == songs("a a a b")
}
