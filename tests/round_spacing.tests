// A new round spreads each group, and the songs that have rested.

import ./helpers {
  comes_straight_back, gap_range, library, loners, position_of_first, round_after, shuffled, songs,
  ten_artists,
}

test "on repeat, artists stay spread, and those who close a round seldom open the next" {
  first_seed = each(0, 10_000, 20_000)
  var finished = shuffled(ten_artists(), first_seed).items, well_spread = 0, early = 0
  for number in 1..=1000 {
    round = round_after(finished, 10, first_seed + number)
    items = round.order.items
    expect round.order.collisions.is_empty() and round.join.is_empty()
    if items.chunks(25).all(run => Set.of(run.map(song => song[0])).size == 10) { well_spread += 1 }
    if comes_straight_back(finished, items) { early += 1 }
    finished = items
  }

  expect well_spread >= 990
  expect early <= 100
}

test "with no rest, a small artist who closed a round is still kept from the opening" {
  finished = loners(98) + library([("a", each(1, 2, 4))])
  var early = 0
  for seed in 0..500 {
    if position_of_first(round_after(finished, 0, seed).order, "a") < 3 { early += 1 }
  }

  // Fresh shuffles would give about 15 for each of the artist's songs.
  expect early <= 5
}

test "on repeat, an artist's two albums of one size strictly take turns" {
  finished = shuffled(library([("ax", 4), ("ay", 4), ("b", 10), ("c", 12)]), each(0..50)).items
  items = round_after(finished, each(0, 3, 6), each(1, 2)).order.items
  albums = items.filter(song => song[0] == 'a').map(song => song[1])
  expect albums.chunks_by(album => album).size == 8
}

test "the random numbers choose among all of a short round's best orders" {
  (rest, best) = each((0, 18), (1, 18), (2, 4))
  var seen = Set<List<Text>>()
  for seed in 0..1000 {
    seen.add(round_after(songs("a b c d"), rest, seed).order.items)
  }

  expect seen.size == best
}

test "a rested song is spread over the places open to it" {
  finished = match each(0..3) {
    0 => List.filled_by(100, i => "{Char(u8(128 + i))}")  // These are by 100 artists.
    1 => shuffled(ten_artists(), 1).items
    else => ten_artists()
  }

  var places = List<Int>()
  for seed in 0..1000 {
    places.push(position_of_first(round_after(finished, 10, seed).order, finished[99]))
  }

  expect places.all(place => place >= 10)
  expect places.count(place => place < 30) <= 300
  expect Set.of(places).size >= 40

  // Each tenth should have about 111, with a standard deviation of 10.
  for tenth in 1..10 {
    expect 70 <= places.count(place => place / 10 == tenth) <= 150
  }
}

test "an artist whose songs all rest is spread over what follows the opening" {
  order = round_after(loners(190) + library([("ax", 5), ("ay", 5)]), 50, each(0..20)).order

  // Even gaps would be 15 for the artist, and 30 for an album.
  (smallest, largest) = gap_range(order, "a")
  expect 4 <= smallest and largest <= 32
  expect gap_range(order, "ax").0 >= 12
}

test "a long rest doesn't draw a large artist toward one end, round after round" {
  rest = each(10, 30, 45)
  var items = shuffled(library([("a", 20)]) + loners(80), 1).items, in_first_half = 0
  for seed in 0..200 {
    items = round_after(items, rest, seed).order.items
    in_first_half += items[..50].count(song => song[0] == 'a')
  }

  expect 1850 <= in_first_half <= 2150
}
