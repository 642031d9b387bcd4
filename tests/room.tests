// Where queued songs end up, among the many new ones that a weave adds.

import ./helpers {
  Blocks, UpTo, gap_range, in_blocks, library, loners, numbered, shuffled, songs, woven,
}

test "a library parts an artist's four queued songs, though three are from one album" {
  items = songs("ax1 ay1 ax2 ax3")
  var bunched = 0
  for seed in 0..1000 {
    if gap_range(woven(items, 1, loners(96), seed), "a").0 < 10 { bunched += 1 }
  }

  // Even gaps would be 25.
  expect bunched <= 50
}

test "a library parts the songs of two shuffled albums of different sizes" {
  set_time_limit(120s)
  var bunched = 0
  for seed in 0..1000 {
    items = shuffled(library([("ax", 12), ("ay", 8)]), seed).items
    if gap_range(woven(items, 1, loners(380), seed), "a").0 < 5 { bunched += 1 }
  }

  // Even gaps would be 20.
  expect bunched <= 50
}

test "whatever their albums, queued songs share the room that new ones make" (
  albums: (UpTo<6>, UpTo<6>),
  queue: Blocks<4, 6>,
  alike: Blocks<4, 6>,
  played: UpTo<6>,
  seed: Int,
) {
  blocks =
    library([("aa", albums.0), ("ab", albums.1)]) + numbered(in_blocks(queue), first_number: 10)
  items = if each(false, true) { blocks } else { shuffled(blocks, seed).items }
  others = library(songs("n o p q").map(artist => (artist, 10 * items.size)))
  start = min(played, items.size)
  order = woven(items, start, numbered(in_blocks(alike), first_number: 100) + others, seed).items

  // Even gaps would be at least 41, or half of that where the queue had a pair to separate.
  places = items[start..].filter_map(song => order.find(song))
  for i in 1..places.size { expect places[i] - places[i - 1] >= 12 }
}
