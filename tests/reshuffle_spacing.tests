// A reshuffle spreads each group, and keeps away from those that were just played.

import ./helpers { comes_straight_back, gap_range, library, reshuffled, shuffled, ten_artists }

test "a reshuffle spreads a group that was in a block" {
  items = library([("b", 60), ("ax", 5), ("ay", 5), ("c", 50), ("d", 50), ("e", 50)])
  order = reshuffled(items, 20, each(0..20))

  // Even gaps would be 20 for the artist, and 40 for an album.
  (smallest, largest) = gap_range(order, "a")
  expect 8 <= smallest and largest <= 32
  expect gap_range(order, "ax").0 >= 24
}

test "a reshuffle keeps away from the artists that were just played" {
  var early = 0
  for seed in 0..500 {
    order = reshuffled(shuffled(ten_artists(), seed).items, 40, seed + 500).items
    if comes_straight_back(order[..40], order[40..]) { early += 1 }
  }

  // Fresh shuffles of the unplayed part would give about 195.
  expect early <= 50
}
