// A fresh shuffle spreads each group evenly, from a random offset.

import ./helpers { gap_range, library, loners, position_of_first, shuffled, songs }

test "a shuffle spreads a group across the whole order, and its albums take turns" {
  items = library([("ax", 5), ("ay", 5), ("b", 40), ("c", 50), ("d", 50), ("e", 50)])
  for seed in 0..50 {
    order = shuffled(items, seed)

    // Even gaps would be 20 for the artist, and 40 for an album.
    (smallest, largest) = gap_range(order, "a")
    expect 8 <= smallest and largest <= 32
    expect gap_range(order, "ax").0 >= 8
  }
}

test "in a shuffle, an item that's alike no other is as likely to be in one place as another" {
  items = songs(each("a b c d", "1 2 3 4", "ax ay az aw"))
  var counts = Map<(Text, Int), Int>()
  for seed in 0..2000 {
    for position, song in shuffled(items, seed).items { counts.increment((song, position)) }
  }

  // Each count should be near 500, with a standard deviation of 19.
  expect counts.size == 16 and counts.all((_, count) => 420 <= count <= 580)
}

test "in a shuffle, groups of one size don't keep taking turns in the same order" {
  items = library("a b c d e f g h".words().map(artist => (artist, 10)))
  artists = shuffled(items, each(0..10)).items.map(song => song[0])
  expect artists.chunks(8).any(round => round != artists[..8])
}

test "in a shuffle, an artist's two albums of one size strictly take turns" {
  order = shuffled(library([("ax", 4), ("ay", 4), ("b", 5), ("c", 7)]), each(0..50))
  albums = order.items.filter(song => song[0] == 'a').map(song => song[1])
  expect albums.chunks_by(album => album).size == 8
}

test "in a shuffle, a group's first member is as likely to be early in its step as late" {
  items = library([("a", 4)]) + loners(196)
  var counts = [0; 5]
  for seed in 0..500 {
    first = position_of_first(shuffled(items, seed), "a")
    counts[min(first / 10, 4)] += 1
  }

  // Its step is 50 places. Each count should be near 100, with a standard deviation of 9.
  expect counts.all(count => 65 <= count <= 135)
}

test "a shuffle spreads out the separators of a group that's too large" {
  order = shuffled(library([("a", 90), ("b", 10)]), each(0..10))
  expect order.collisions.size == 79
  expect gap_range(order, "b").0 >= 5
}
