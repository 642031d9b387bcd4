import ./helpers {
  comes_straight_back, gap_range, library, loners, position_of_first, round_after, shuffled, songs,
  ten_artists,
}

test "on repeat, artists stay spread, and those who close a round seldom open the next" {
  first_seed = each(0, 10_000, 20_000)
  var finished = shuffled(ten_artists(), first_seed).items, well_spread = 0, early = 0
  for number in 1..=1000 {
    round = round_after(finished, 10, first_seed + number)
    items = round.order.items
    expect round.order.collisions.is_empty() and round.join.is_empty()
    if items.chunks(25).all(run => Set.of(run.map(song => song[0])).size == 10) { well_spread += 1 }
    if comes_straight_back(finished, items) { early += 1 }
    finished = items
  }

  expect well_spread >= 990
  expect early <= 100
}

test "with no rest, a small artist who closed a round is still kept from the opening" {
  finished = loners(98) + library([("a", each(1, 2, 4))])
  var early = 0
  for seed in 0..500 {
    if position_of_first(round_after(finished, 0, seed).order, "a") < 3 { early += 1 }
  }

  // Fresh shuffles would give about 15 for each of the artist's songs.
  expect early <= 5
}

test "on repeat, an artist's two albums of one size strictly take turns" {
  finished = shuffled(library([("ax", 4), ("ay", 4), ("b", 10), ("c", 12)]), each(0..50)).items
  items = round_after(finished, 0, each(1, 2)).order.items
  albums = items.filter(song => song[0] == 'a').map(song => song[1])
  expect albums.chunks_by(album => album).size == 8
}

test "the random numbers choose among all of a short round's best orders" {
  (rest, best) = each((0, 18), (1, 18), (2, 4))
  var seen = Set<List<Text>>()
  for seed in 0..1000 {
    seen.add(round_after(songs("a b c d"), rest, seed).order.items)
  }

  expect seen.size == best
}
