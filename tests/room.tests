// Where queued songs end up, among the many new ones that a weave adds.

import ./helpers { gap_range, library, loners, shuffled, songs, woven }

test "a library parts an artist's four queued songs, though three are from one album" {
  items = songs("ax1 ay1 ax2 ax3")
  var bunched = 0
  for seed in 0..1000 {
    if gap_range(woven(items, 1, loners(96), seed), "a").0 < 10 { bunched += 1 }
  }

  // Even gaps would be 25.
  expect bunched <= 50
}

test "a library parts the songs of two shuffled albums of different sizes" {
  set_time_limit(120s)
  var bunched = 0
  for seed in 0..1000 {
    items = shuffled(library([("ax", 12), ("ay", 8)]), seed).items
    if gap_range(woven(items, 1, loners(380), seed), "a").0 < 5 { bunched += 1 }
  }

  // Even gaps would be 20.
  expect bunched <= 50
}
