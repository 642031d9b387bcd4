// A weave spreads the new songs over the queue, and the queued songs over the room that they make.
// weave_separators.tests has the queues whose pairs draw new songs away from those places.

import ./best { longest_run, runs_of }
import ./helpers {
  Blocks, UpTo, gap_range, in_blocks, library, loners, numbered, position_of_first, shuffled, songs,
  woven,
}

test "new songs go in the spaces between their artist's queued ones" {
  items = shuffled(library([("ax", 5)]) + loners(195), 1).items
  order = woven(items, 0, library([("ay", 5)]), each(0..50))

  // Even gaps would be 20.
  expect gap_range(order, "a").0 >= 8
}

test "a new song stays away from its album, among the rest of its artist's songs" {
  items = songs("ax1") + shuffled(library([("ay", 19)]) + loners(180), 1).items
  order = woven(items, 0, songs("ax2"), each(0..50))
  expect gap_range(order, "ax").0 >= 50 and gap_range(order, "a").0 >= 4
}

test "a new song stays away from one by its artist that was just played" {
  order = woven(songs("a1") + loners(100), 1, songs("a2"), each(0..50))
  expect gap_range(order, "a").0 >= 45
}

test "a song that was played long ago doesn't hold back a new one by its artist" {
  items = songs("ax1") + loners(200)
  places =
    List.filled_by(200, seed => position_of_first(woven(items, 101, songs("ay1"), seed), "ay"))
  expect places.any(place => place < 111) and places.any(place => place > 191)
}

test "a new song is as likely to go early in the queue as late" {
  var counts = [0; 3]
  for seed in 0..1000 {
    counts[position_of_first(woven(songs("a b"), 0, songs("c"), seed), "c")] += 1
  }

  // Each end is half a space, so should get about 250, with a standard deviation of 14.
  expect 200 <= counts[0] <= 300 and 200 <= counts[2] <= 300
}

test "a new song may take any of the free spaces that its artist has" {
  items = songs("ax1 b ax2 c ax3 d ax4") + loners(193)
  places = List.filled_by(100, seed => position_of_first(woven(items, 0, songs("ay1"), seed), "ay"))
  expect places.any(place => place < 70) and places.any(place => place > 140)
}

test "a new song may go before a queued one by its artist, if another can separate them" {
  orders = List.filled_by(50, seed => woven(songs("a1 c"), 0, songs("a2 b"), seed).items)
  expect orders.has(songs("a2 b a1 c"))
}

test "a new artist is spread over the whole queue when an old one gets more songs too" {
  items = shuffled(library([("a", 30), ("b", 40), ("c", 30)]), 1).items
  order = woven(items, 0, library([("ax", 40), ("d", 5)]), each(0..50)).items

  // Even gaps would be 29, so each third of the order has room for one or two.
  expect order.chunks(49).all(third => third.any(song => song.starts_with("d")))
}

test "a new artist isn't used up early to separate a few more songs by one who only just fits" {
  items = shuffled(library([("a", 51), ("b", 50)]), 1).items
  order = woven(items, 0, library([("a", 7), ("d", 8)]), each(0..50)).items
  expect order.chunks(29).all(quarter => quarter.any(song => song.starts_with("d")))
}

test "a new album isn't held back when the songs that could separate it are running early" {
  items = shuffled(library([("ax", 40), ("ay", 40), ("b", 20)]), 1).items
  order = woven(items, 0, library([("az", 8)]) + loners(70), each(0..50)).items
  expect order.chunks(45).all(quarter => quarter.any(song => song.starts_with("az")))
}

type Many = Int where 30 <= it <= 100

test "whatever else is added, each of a new group's songs stays near its own part of the queue" (
  sizes: (Many, Many),
  room_to_spare: UpTo<50>,
  percent_played: UpTo<50>,
  extras: Blocks<3, 100>,
  seed: Int,
) {
  // With a parent, the artists are subgroups.
  parent = each("", "p")

  // No artist is too large to separate, or the new songs would be needed where the queue collides.
  largest = (sizes.0 + sizes.1 + 1) * (100 - room_to_spare) / 100
  first = library([("aa", largest), ("ba", sizes.0), ("ca", sizes.1)]).map(song => parent + song)
  others = numbered(in_blocks(extras))
  added = (others + library([("ab", each(0, 7, 25, 60)), ("d", 8)])).map(song => parent + song)
  played = first.size * percent_played / 100
  queue = copy woven(shuffled(first, seed).items, played, added, seed).items[played..]

  // The queue has a part for each of the eight, and they may stray as far as the next one.
  var rank = 0
  for position, song in queue {
    if not song.starts_with("{parent}d") { continue }
    expect (position * 8 / queue.size - rank).abs() <= 1
    rank += 1
  }
}

test "a short queue is spread among many new songs" {
  added = library([("a", 30), ("b", 30), ("c", 80), ("d", 80), ("e", 80)])
  order = woven(songs("ax bx ax"), 0, added, each(0..50))

  // Even gaps would be 200 for the queued album, and 9 for the artist.
  expect gap_range(order, "ax").0 >= 90 and gap_range(order, "a").0 >= 3
}

test "a library parts an artist's four queued songs, though three are from one album" {
  items = songs("ax1 ay1 ax2 ax3")
  var bunched = 0
  for seed in 0..1000 {
    if gap_range(woven(items, 1, loners(96), seed), "a").0 < 10 { bunched += 1 }
  }

  // Even gaps would be 25.
  expect bunched <= 50
}

test "a library parts the songs of two shuffled albums of different sizes" {
  set_time_limit(120s)
  var bunched = 0
  for seed in 0..1000 {
    items = shuffled(library([("ax", 12), ("ay", 8)]), seed).items
    if gap_range(woven(items, 1, loners(380), seed), "a").0 < 5 { bunched += 1 }
  }

  // Even gaps would be 20.
  expect bunched <= 50
}

test "whatever their albums, queued songs share the room that new ones make" (
  albums: (UpTo<6>, UpTo<6>),
  queue: Blocks<4, 6>,
  alike: Blocks<4, 6>,
  played: UpTo<6>,
  seed: Int,
) {
  blocks =
    library([("aa", albums.0), ("ab", albums.1)]) + numbered(in_blocks(queue), first_number: 10)
  items = if each(false, true) { blocks } else { shuffled(blocks, seed).items }
  others = library(songs("n o p q").map(artist => (artist, 10 * items.size)))
  start = min(played, items.size)
  order = woven(items, start, numbered(in_blocks(alike), first_number: 100) + others, seed).items

  // Even gaps would be at least 41, or half of that where the queue had a pair to separate.
  places = items[start..].filter_map(song => order.find(song))
  for i in 1..places.size { expect places[i] - places[i - 1] >= 12 }
}

test "new songs in a genre that's too large still go between their artist's queued ones" {
  seed = each(0..50)
  items = shuffled(library([("pax", 5), ("p", 135)]) + loners(60), seed).items
  order = woven(items, 0, library([("pay", 5)]), seed)

  // Even gaps would be 20.
  expect longest_run(order.items, "p") == 3 and gap_range(order, "pa").0 >= 8
}

test "queued songs are spread over a run that takes all of the new ones" {
  items = library([("a", 100)]) + songs("b") + library([("ax", 2), ("a", 16), ("ay", 2)])
  order = woven(items, 0, library([("az", 40), ("aw", 40)]), each(0..20))

  // Even gaps would be 5.
  expect runs_of(order.items, "a") == [100, 100]
  expect gap_range(order, "ax").0 >= 3 and gap_range(order, "ay").0 >= 3
}
