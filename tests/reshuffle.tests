import spread { PlayedOutOfRange, measure }
import ./best { collisions_by_level, fewest_by_level, sequences }
import ./helpers {
  Keys, comes_straight_back, gap_range, letters, library, orders_from, reshuffled, shuffled, songs,
  songs_with, ten_artists, woven,
}

test "a reshuffle gives each of the best orders, and no other" {
  var seen = Set<Text>()
  for seed in 0..200 {
    seen.add(reshuffled(songs("a1 a2 a3 b1 b2"), 1, seed).items.join(" "))
  }

  expect seen.keys().sorted()
    == ["a1 b1 a2 b2 a3", "a1 b1 a3 b2 a2", "a1 b2 a2 b1 a3", "a1 b2 a3 b1 a2"]
}

test "a reshuffle leaves the album that's playing" (seed: Int) {
  expect reshuffled(songs("ax1 ax2 ay1"), 1, seed).items == songs("ax1 ay1 ax2")
}

test "a reshuffle reports a pair that has been played" (seed: Int) {
  order = reshuffled(songs("a1 a2 a3 b1"), 2, seed)
  expect order.items == songs("a1 a2 b1 a3")
  expect order.collisions.map(pair => pair.position) == [0]
}

test "a reshuffle may come after every song, but not after more, or fewer than none" (seed: Int) {
  items = songs("a1 a2 a3 b1")
  expect reshuffled(items, 4, seed).items == items
  expect reshuffled(items, 5, seed) fails PlayedOutOfRange { played: 5, size: 4 }
  expect reshuffled(items, -1, seed) fails PlayedOutOfRange { played: -1, size: 4 }
}

test "a reshuffle keeps every song and the played part, reports on it all, and repeats" (
  history: List<Keys>,
  queue: List<Keys>,
  seed: Int,
) {
  items = songs_with(history + queue)
  order = reshuffled(items, history.size, seed)
  expect order.items.sorted() == items.sorted()
  expect order.items[..history.size] == items[..history.size]
  expect order == measure(order.items, song => letters(song))
  expect order == reshuffled(items, history.size, seed)
}

test "no ending of a short order has fewer collisions than its reshuffle, at any level" {
  for seed, items in sequences(songs("axp axq ay b 1"), each(0..=5)) {
    for played in 0..=items.size {
      expect collisions_by_level(reshuffled(items, played, seed).items)
        == fewest_by_level(items[..played], items[played..])
    }
  }
}

test "a weave after a reshuffle has the fewest at every level, as in an unedited queue" {
  added = songs(each("ax", "ay b", "ax ax"))
  for seed, items in sequences(songs("ax ay b"), 5) {
    order = woven(reshuffled(items, 2, seed).items, 2, added, seed).items
    expect collisions_by_level(order) == fewest_by_level(items[..2], items[2..] + added)
  }
}

test "a reshuffle spreads a group that was in a block" {
  items = library([("b", 60), ("ax", 5), ("ay", 5), ("c", 50), ("d", 50), ("e", 50)])
  order = reshuffled(items, 20, each(0..20))

  // Even gaps would be 20 for the artist, and 40 for an album.
  (smallest, largest) = gap_range(order, "a")
  expect 8 <= smallest and largest <= 32
  expect gap_range(order, "ax").0 >= 24
}

test "a reshuffle keeps away from the artists that were just played" {
  var early = 0
  for seed in 0..500 {
    order = reshuffled(shuffled(ten_artists(), seed).items, 40, seed + 500).items
    if comes_straight_back(order[..40], order[40..]) { early += 1 }
  }

  // Fresh shuffles of the unplayed part would give about 195.
  expect early <= 50
}

test "a reshuffle of two songs with three played fails with both numbers" {
  for seed in 0..1000 {
    expect reshuffled(songs("a1 b1"), 3, seed) fails PlayedOutOfRange { played: 3, size: 2 }
  }
}

test "a reshuffle changes the next song even if that lengthens the run that's playing" {
  expect orders_from(seed => reshuffled(songs("a1 a2 b1 a3 a4"), 2, seed))
    == ["a1 a2 a3 b1 a4", "a1 a2 a4 b1 a3"]
}
