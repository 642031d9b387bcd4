import spread { Collision, PlayedOutOfRange, measure }
import ./helpers {
  Blocks, Keys, gap_range, in_blocks, letters, library, loners, numbered, position_of_first,
  shuffled, song_with, songs, songs_with, woven,
}

test "in any order, the played part stays and the queue keeps its order" (
  played: List<Keys>,
  queued: List<Keys>,
  new: List<Keys>,
  seed: Int,
) {
  items = songs_with(played + queued)
  added = songs_with(new, first_number: items.size)
  order = woven(items, played.size, added, seed)
  expect order.items[..played.size] == items[..played.size]
  expect order.items.filter(song => not added.has(song)) == items
  expect order.items.sorted() == (items + added).sorted()
  expect order == measure(order.items, song => letters(song))
}

// Whether `order` can be dealt into these two piles, the first in its order and the second in any.
fn is_merge_of(order: [Text], items: [Text], added: [Text]) -> Bool {
  var found = 0, others = List<Text>()
  for song in order {
    if items.get(found) == song { found += 1 } else { others.push(song) }
  }

  found == items.size and others.sorted() == added.sorted()
}

expect is_merge_of(songs("a b a c"), songs("b a c"), songs("a"))
expect not is_merge_of(songs("a b c a"), songs("b a c"), songs("a"))

test "the queue keeps its order when the added songs are copies of old ones" (
  played: List<Keys>,
  queued: List<Keys>,
  new: List<Keys>,
  seed: Int,
) {
  items = (played + queued).map(keys => song_with(keys))
  added = new.map(keys => song_with(keys)) + items
  order = woven(items, played.size, added, seed).items
  expect order[..played.size] == items[..played.size]
  expect is_merge_of(order[played.size..], items[played.size..], added)
}

test "a song that's there already gets a second copy, apart from the first" {
  expect woven(songs("a1 b1"), 1, songs("a1"), each(0..20)).items == songs("a1 b1 a1")
}

test "a count of played items that's out of range is refused" {
  played = each(-1, 3, Int.min_value(), Int.max_value())
  expect woven(songs("a b"), played, songs("c"), 1) fails PlayedOutOfRange { played, size: 2 }
}

test "weaving into an empty order is a fresh shuffle" (keys: List<Keys>, seed: Int) {
  expect woven([], 0, songs_with(keys), seed) == shuffled(songs_with(keys), seed)
}

test "new songs go in the spaces between their artist's queued ones" {
  items = shuffled(library([("ax", 5)]) + loners(195), 1).items
  order = woven(items, 0, library([("ay", 5)]), each(0..50))

  // Even gaps would be 20.
  expect gap_range(order, "a").0 >= 8
}

test "a new song stays away from its album, among the rest of its artist's songs" {
  items = songs("ax1") + shuffled(library([("ay", 19)]) + loners(180), 1).items
  order = woven(items, 0, songs("ax2"), each(0..50))
  expect gap_range(order, "ax").0 >= 50 and gap_range(order, "a").0 >= 4
}

test "a new song stays away from one by its artist that was just played" {
  order = woven(songs("a1") + loners(100), 1, songs("a2"), each(0..50))
  expect gap_range(order, "a").0 >= 45
}

test "a short queue is spread among many new songs" {
  added = library([("a", 30), ("b", 30), ("c", 80), ("d", 80), ("e", 80)])
  order = woven(songs("ax bx ax"), 0, added, each(0..50))

  // Even gaps would be 200 for the queued album, and 9 for the artist.
  expect gap_range(order, "ax").0 >= 90 and gap_range(order, "a").0 >= 3
}

test "a new artist is spread over the whole queue when an old one gets more songs too" {
  items = shuffled(library([("a", 30), ("b", 40), ("c", 30)]), 1).items
  order = woven(items, 0, library([("ax", 40), ("d", 5)]), each(0..50)).items

  // Even gaps would be 29, so each third of the order has room for one or two.
  expect order.chunks(49).all(third => third.any(song => song.starts_with("d")))
}

test "a new artist isn't used up early to separate a few more songs by one who only just fits" {
  items = shuffled(library([("a", 51), ("b", 50)]), 1).items
  order = woven(items, 0, library([("a", 7), ("d", 8)]), each(0..50)).items
  expect order.chunks(29).all(quarter => quarter.any(song => song.starts_with("d")))
}

test "a new album isn't held back when the songs that could separate it are running early" {
  items = shuffled(library([("ax", 40), ("ay", 40), ("b", 20)]), 1).items
  order = woven(items, 0, library([("az", 8)]) + loners(70), each(0..50)).items
  expect order.chunks(45).all(quarter => quarter.any(song => song.starts_with("az")))
}

type Many = Int where 30 <= it <= 100
type Percent = Int where 0 <= it <= 50

test "whatever else is added, each of a new group's songs stays near its own part of the queue" (
  sizes: (Many, Many),
  room_to_spare: Percent,
  percent_played: Percent,
  extras: Blocks<3, 100>,
  seed: Int,
) {
  // With a parent, the artists are subgroups.
  parent = each("", "p")

  // No artist is too large to separate, or the new songs would be needed where the queue collides.
  largest = (sizes.0 + sizes.1 + 1) * (100 - room_to_spare) / 100
  first = library([("aa", largest), ("ba", sizes.0), ("ca", sizes.1)]).map(song => parent + song)
  others = numbered(in_blocks(extras))
  added = (others + library([("ab", each(0, 7, 25, 60)), ("d", 8)])).map(song => parent + song)
  played = first.size * percent_played / 100
  queue = copy woven(shuffled(first, seed).items, played, added, seed).items[played..]

  // The queue has a part for each of the eight, and they may stray as far as the next one.
  var rank = 0
  for position, song in queue {
    if not song.starts_with("{parent}d") { continue }
    expect (position * 8 / queue.size - rank).abs() <= 1
    rank += 1
  }
}

test "a song that was played long ago doesn't hold back a new one by its artist" {
  items = songs("ax1") + loners(200)
  places =
    List.filled_by(200, seed => position_of_first(woven(items, 101, songs("ay1"), seed), "ay"))
  expect places.any(place => place < 111) and places.any(place => place > 191)
}

test "a new song is as likely to go early in the queue as late" {
  var counts = [0; 3]
  for seed in 0..1000 {
    counts[position_of_first(woven(songs("a b"), 0, songs("c"), seed), "c")] += 1
  }

  // Each end is half a space, so should get about 250, with a standard deviation of 14.
  expect 200 <= counts[0] <= 300 and 200 <= counts[2] <= 300
}

test "a new song may take any of the free spaces that its artist has" {
  items = songs("ax1 b ax2 c ax3 d ax4") + loners(193)
  places = List.filled_by(100, seed => position_of_first(woven(items, 0, songs("ay1"), seed), "ay"))
  expect places.any(place => place < 70) and places.any(place => place > 140)
}

test "a new song may go before a queued one by its artist, if another can separate them" {
  orders = List.filled_by(50, seed => woven(songs("a1 c"), 0, songs("a2 b"), seed).items)
  expect orders.has(songs("a2 b a1 c"))
}

test "leaving out the two added songs gives back the five in their old order" (seed: Int) {
  items = songs("a1 b1 a2 c1 b2")
  added = songs("a3 d1")
  expect woven(items, 1, added, seed).items.filter(song => not added.has(song)) == items
}

test "a weave's error says how many were played, and how many there are" {
  for seed in 0..1000 {
    expect woven(songs("a1 b1"), 3, [], seed) fails PlayedOutOfRange { played: 3, size: 2 }
  }

  error = PlayedOutOfRange { played: 3, size: 2 }
  expect "{error}" == "can't have played 3 items of an order that has 2"
}

test "weaving in nothing leaves an order as it is, and reports its collisions" {
  items = songs("ax1 ax2 ay1 bx1 bx2")
  played = each(0..=5)
  for seed in 0..1000 {
    order = woven(items, played, [], seed)
    expect order.items == items
    expect order.collisions == [
      Collision { position: 0, keys: ['a', 'x'] },
      Collision { position: 1, keys: ['a'] },
      Collision { position: 3, keys: ['b', 'x'] },
    ]
  }
}
