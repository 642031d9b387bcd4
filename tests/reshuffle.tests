// A reshuffle keeps every song and the played part, and refuses a count that's out of range.

import spread { PlayedOutOfRange, measure }
import ./helpers { Keys, letters, reshuffled, songs, songs_with }

test "a reshuffle reports a pair that has been played" (seed: Int) {
  order = reshuffled(songs("a1 a2 a3 b1"), 2, seed)
  expect order.items == songs("a1 a2 b1 a3")
  expect order.collisions.map(pair => pair.position) == [0]
}

test "a reshuffle may come after every song, but not after more, or fewer than none" (seed: Int) {
  items = songs("a1 a2 a3 b1")
  expect reshuffled(items, 4, seed).items == items
  expect reshuffled(items, 5, seed) fails PlayedOutOfRange { played: 5, size: 4 }
  expect reshuffled(items, -1, seed) fails PlayedOutOfRange { played: -1, size: 4 }
}

test "a reshuffle keeps every song and the played part, reports on it all, and repeats" (
  history: List<Keys>,
  queue: List<Keys>,
  seed: Int,
) {
  items = songs_with(history + queue)
  order = reshuffled(items, history.size, seed)
  expect order.items.sorted() == items.sorted()
  expect order.items[..history.size] == items[..history.size]
  expect order == measure(order.items, song => letters(song))
  expect order == reshuffled(items, history.size, seed)
}

test "a reshuffle of two songs with three played fails with both numbers" {
  for seed in 0..1000 {
    expect reshuffled(songs("a1 b1"), 3, seed) fails PlayedOutOfRange { played: 3, size: 2 }
  }
}
